#!/bin/sh
# Runs the built program, $PROGRAM, on far more claims than a real application has.
set -eu

# Each chargeable claim costs 1.00, so the totals are the counts.
echo '{"method": "every_path", "filing": 0, "excess_claims": [{"above": 0, "price": 1}]}' > office.json

# Prints an application with $1 claims, each of which refers to up to $2 claims just before it.
application() {
  awk -v size="$1" -v reach="$2" 'BEGIN {
    printf "{\"pages\": {}, \"applicants\": [\"large\"], \"claims\": [{\"number\": 1}"
    for (number = 2; number <= size; number++) {
      printf ", {\"number\": %d, \"refers_to\": [%d", number, number - 1
      for (back = 2; back <= reach && back < number; back++) printf ", %d", number - back
      printf "]}"
    }
    print "]}"
  }'
}

# Checks that the file out has this whole line, leaving aside its padding and commas.
expect_line() {
  tr -d , < out | tr -s ' ' | sed 's/^ //' | grep -qxF -- "$1" || { echo "expected '$1'"; exit 1; }
}

power_of_two() { python3 -c "print(2 ** $1)"; }

application 1000000 1 > chain.json
"$PROGRAM" office.json chain.json > out
expect_line 'Total 1000000.00'

application 10000 1 > chain.json
"$PROGRAM" --savings office.json chain.json > out
expect_line '1 1 10000.00 1-10000'
expect_line '9001 1 1000.00 9001-10000'

# Every claim refers to all those before it, so each one doubles the count.
application 1000 1000 > dense.json
"$PROGRAM" --savings office.json dense.json > out
expect_line "Total $(power_of_two 999).00"
expect_line "1000 $(power_of_two 998) $(power_of_two 998).00 1000"
