#!/bin/sh
# Runs the built program, $PROGRAM, on far more claims than a real application has.
set -eu

# Each chargeable claim costs 1.00, so the totals are the counts.
echo '{"method": "every_path", "filing": 0, "excess_claims": [{"above": 0, "price": 1}]}' > office.json

# Prints an application with $1 claims, each of which refers to up to $2 claims just before it.
application() {
  awk -v size="$1" -v reach="$2" 'BEGIN {
    printf "{\"pages\": {}, \"applicants\": [\"large\"], \"claims\": [{\"number\": 1}"
    for (number = 2; number <= size; number++) {
      printf ", {\"number\": %d, \"refers_to\": [%d", number, number - 1
      for (back = 2; back <= reach && back < number; back++) printf ", %d", number - back
      printf "]}"
    }
    print "]}"
  }'
}

# Checks that the file out has this whole line, leaving aside its padding and commas.
expect_line() {
  tr -d , < out | tr -s ' ' | sed 's/^ //' | grep -qxF -- "$1" || { echo "expected '$1'"; exit 1; }
}

power_of_two() { python3 -c "print(2 ** $1)"; }

application 1000000 1 > chain.json
"$PROGRAM" office.json chain.json > out
expect_line 'Total 1000000.00'

application 10000 1 > chain.json
"$PROGRAM" --savings office.json chain.json > out
expect_line '1 1 10000.00 1-10000'
expect_line '9001 1 1000.00 9001-10000'

# Every claim refers to all those before it, so each one doubles the count.
application 1000 1000 > dense.json
"$PROGRAM" --savings office.json dense.json > out
expect_line "Total $(power_of_two 999).00"
expect_line "1000 $(power_of_two 998) $(power_of_two 998).00 1000"

# Cancelling every other claim leaves each of the rest with one of its two alternatives.
application 1000000 2 > ladder.json
echo "{\"cancel\": [$(seq -s , 2 2 1000000)], \"renumber\": true}" > amendment.json
sed 's/every_path/each_once/' office.json > each_once.json
"$PROGRAM" --amend amendment.json each_once.json ladder.json > out
expect_line '999999 500000 reworded 499999'
expect_line 'Saves 500000.00'

# The whole of a long chain falls with its first claim.
application 1000000 1 > chain.json
echo '{"cancel": [1]}' > amendment.json
"$PROGRAM" --amend amendment.json office.json chain.json > out
expect_line '1000000 - fallen -'
expect_line 'Total 0.00'

# Every claim of a chain is replaced, and as many again are added.
application 500 1 > chain.json
sed 's/"applicants": \["large"\]/"is_paid": true/' dense.json > amendment.json
"$PROGRAM" --savings --amend amendment.json office.json chain.json > out
expect_line '500 500 reworded 1-499'
expect_line '1000 1000 new 1-999'
expect_line "Due now $(python3 -c 'print(2 ** 999 - 500)').00"

# Each page costs 1.00 and nothing else does, so the totals are the claims' pages.
echo '{"method": "each_once", "filing": 0, "size": [{"above": 0, "price": 1}]}' > per_page.json
draft() { application "$1" 1 | sed 's/"pages": {}/"pages": {"claims_per_page": 3}/'; }

draft 1000000 > draft.json
echo '{"cancel": [600001]}' > amendment.json
"$PROGRAM" --amend amendment.json per_page.json draft.json > out
expect_line 'Pages 200000'
expect_line 'Total before 333334.00'

draft 10000 > draft.json
"$PROGRAM" --savings per_page.json draft.json > out
expect_line '9001 1 334.00 9001-10000'
expect_line '10000 1 1.00 10000'

# A slip in the last of a million claims is still found and named.
expect_malformed() {
  message=$1
  shift
  code=0
  "$PROGRAM" "$@" > out 2> err || code=$?
  [ "$code" = 2 ] && [ ! -s out ] && grep -qF -- "$message" err ||
    { echo "expected exit code 2 and '$message', but got $code: $(cat err)"; exit 1; }
}

draft 1000000 > draft.json
sed 's/"number": 1000000/"number": "9007199254740993"/' draft.json > quoted.json
expect_malformed 'quoted.json: "claims[999999].number": must be a number without quotes' \
  office.json quoted.json

sed 's/, "applicants": \["large"\]//; s/, "refers_to": \[999999\]//' draft.json > amendment.json
expect_malformed 'amendment.json: claim 1000000 needs refers_to' \
  --amend amendment.json office.json draft.json
