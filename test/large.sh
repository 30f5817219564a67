#!/bin/sh
# Runs the built program, $PROGRAM, on far more claims than a real application has.
set -eu
. "$(dirname "$0")/helpers.sh"

# claims SIZE REACH
# Prints SIZE claims, each of which refers to up to REACH claims just before it.
claims() {
  awk -v size="$1" -v reach="$2" 'BEGIN {
    printf "{\"number\": 1}"
    for (number = 2; number <= size; number++) {
      printf ", {\"number\": %d, \"refers_to\": [%d", number, number - 1
      for (back = 2; back <= reach && back < number; back++) printf ", %d", number - back
      printf "]}"
    }
  }'
}

# Prints a chain of a million claims, whose last one is written as $1.
chain_ending_in() { claims 999999 1; printf ', %s' "$1"; }

# Prints a file that has the fields in $1, and the claims from standard input.
with_claims() { printf '{%s, "claims": [' "$1"; cat; echo ']}'; }

# Each prints an application with the claims from standard input. A draft has 3 of them to a page.
application() { with_claims '"pages": {}, "applicants": ["large"]'; }
draft() { with_claims '"pages": {"claims_per_page": 3}, "applicants": ["large"]'; }

# Works out a sum of any size, and prints it with commas, as the tables do.
figure() { python3 -c "print(format($1, ','))"; }

# At the first two offices each chargeable claim costs 1.00, and at the third each page does. They
# charge nothing else, so the totals are the counts.
each_costs_1='[{"above": 0, "price": 1}]'
office() { echo "{\"method\": \"$1\", \"filing\": 0, \"$2\": $each_costs_1}"; }
office every_path excess_claims > every_path.json
office each_once excess_claims > each_once.json
office each_once size > per_page.json

claims 1000000 1 | application > chain_1000000.json
expect_exit 0 every_path.json chain_1000000.json
expect_line out 'Total 1,000,000.00'

claims 10000 1 | application > chain_10000.json
expect_exit 0 --savings every_path.json chain_10000.json
expect_line out '1 1 10,000.00 1-10000'
expect_line out '9001 1 1,000.00 9001-10000'

# Every claim refers to all those before it, so each one doubles the count.
claims 1000 1000 | application > dense.json
expect_exit 0 --savings every_path.json dense.json
expect_line out "Total $(figure '2 ** 999').00"
expect_line out "1000 $(figure '2 ** 998') $(figure '2 ** 998').00 1000"

# Cancelling every other claim leaves each of the rest with one of its two alternatives.
claims 1000000 2 | application > ladder.json
echo "{\"cancel\": [$(seq -s , 2 2 1000000)], \"renumber\": true}" > cancel_even.json
expect_exit 0 --amend cancel_even.json each_once.json ladder.json
expect_line out '999999 500000 reworded 499999'
expect_line out 'Saves 500,000.00'

# The whole of a long chain falls with its first claim.
echo '{"cancel": [1]}' > cancel_first.json
expect_exit 0 --amend cancel_first.json every_path.json chain_1000000.json
expect_line out '1000000 - fallen -'
expect_line out 'Total 0.00'

# Every claim of a chain is replaced, and as many again are added.
claims 500 1 | application > chain_500.json
claims 1000 1000 | with_claims '"pages": {}, "is_paid": true' > make_dense.json
expect_exit 0 --savings --amend make_dense.json every_path.json chain_500.json
expect_line out '500 500 reworded 1-499'
expect_line out '1000 1000 new 1-999'
expect_line out "Due now $(figure '2 ** 999 - 500').00"

# The estimate of the claims' pages follows an amendment, and a saving.
claims 1000000 1 | draft > draft_1000000.json
echo '{"cancel": [600001]}' > cancel_tail.json
expect_exit 0 --amend cancel_tail.json per_page.json draft_1000000.json
expect_line out 'Pages 200,000'
expect_line out 'Total before 333,334.00'

claims 10000 1 | draft > draft_10000.json
expect_exit 0 --savings per_page.json draft_10000.json
expect_line out '9001 1 334.00 9001-10000'
expect_line out '10000 1 1.00 10000'

# A slip in the last of a million claims is still found and named.
chain_ending_in '{"number": "9007199254740993", "refers_to": [999999]}' | draft > quoted.json
expect_failure 2 'quoted.json: "claims[999999].number": must be a number without quotes' \
  every_path.json quoted.json

chain_ending_in '{"number": 1000000}' | with_claims '"pages": {"claims_per_page": 3}' > bare.json
reason='since it replaces a claim with references. Write [] to make it independent'
expect_failure 2 "bare.json: claim 1000000 needs refers_to, $reason" \
  --amend bare.json every_path.json draft_1000000.json
