#!/bin/sh
# Runs long histories through the built program, $PROGRAM.
set -eu

# One payment is rebooked 20,000 times.
awk 'function event(kind, booking, rest) {
  printf "%s{\"date\": \"2020-01-01\", \"event\": \"%s\", \"booking\": \"B%d\", %s}\n",
    comma, kind, booking, rest
  comma = ","
}
BEGIN {
  trip = "\"guest\": \"Ann\", \"sails\": \"9999-12-31\", \"fare\": 1000, \"ladder\": \"cent\""
  print "{\"ladders\": [{\"name\": \"cent\", \"credit_months\": 1, \"steps\": [{\"minimum\": 0.01}]}],"
  print "\"events\": ["
  event("book", 0, trip)
  event("pay", 0, "\"id\": \"P\", \"payer\": \"Ann\", \"amount\": 1000")
  for (n = 1; n <= 20000; n++) {
    event("cancel", n - 1, "\"as_credit\": true")
    event("book", n, trip)
    event("redeem", n, sprintf("\"credit\": \"FCC-B0-1\", \"amount\": %.2f", 1000 - n / 100))
  }
  print "]}"
}' > long.json

# Checks that a command succeeds, and prints a line that matches the pattern.
expect_line() {
  pattern=$1
  shift
  "$PROGRAM" "$@" > out
  grep -q -- "$pattern" out || { echo "$*: expected '$pattern', but got: $(tail out)"; exit 1; }
}

expect_line 'Penalties  *200.00' statement long.json
expect_line 'now  *800.00  booking B20000' trace long.json
expect_line 'returns 799.99 in cash' quote-cancel long.json B20000
expect_line 'returns 300.00 in cash' quote-move long.json B20000 9999-12-30 --fare 500

# The line cancels a trip that holds 2,000 promotions, and no two are renewed on the same terms.
awk 'BEGIN {
  on = "\"date\": \"2020-01-01\", \"event\""
  print "{\"ladders\": [{\"name\": \"free\", \"credit_months\": 36000, \"steps\": []}], \"events\": ["
  printf "{%s: \"book\", \"booking\": \"B\", \"guest\": \"Ann\", ", on
  print "\"sails\": \"2020-06-01\", \"fare\": 2000, \"ladder\": \"free\"},"
  for (n = 1; n <= 2000; n++) {
    printf "{%s: \"promotion\", \"id\": \"G%d\", \"owner\": \"Ann\", \"amount\": 1, ", on, n
    printf "\"expires\": \"%d-01-01\", \"restrictions\": {\"sail_by\": \"%d-01-01\"}},\n", 6000 + n, 2020 + n
    printf "{%s: \"redeem\", \"credit\": \"G%d\", \"booking\": \"B\", \"amount\": 1},\n", on, n
  }
  printf "{%s: \"line_cancel\", \"booking\": \"B\"}]}\n", on
}' > renewals.json

expect_line 'G2000  *promotional credit FCC-B-2000 ' quote-cancel renewals.json B --on 2020-01-01
expect_line 'returns 1,999.00 in credit' quote-move renewals.json B 2020-07-01 --fare 1 --on 2020-01-01

# A move that keeps them all lists every renewal that it gives up.
keep='B 2020-07-01 --on 2020-01-01'
expect_line 'renew 1.00 from credit G2000 (use by 4020-01-01).* until 5020-01-01' quote-move renewals.json $keep
[ "$(grep -c "^Moving doesn't renew" out)" -eq 2000 ] || { echo "expected 2,000 renewals"; exit 1; }

# A move leaves 1,500 of those promotions behind, with and without the line's cancellation.
sed 's/"line_cancel",/"set_taxes", "taxes": 0,/' renewals.json > leaving.json
leave='B 3521-01-01 --leave-promotions --on 2020-01-01'
expect_line 'returns 1,500.00 in credit' quote-move leaving.json $leave
expect_line '^1,500.00 would be due' quote-move renewals.json $leave

# 2,000 payments each have a part for taxes, which are then lowered 1,000 times.
awk 'BEGIN {
  on = "\"date\": \"2020-01-01\", \"booking\": \"B\", \"event\""
  print "{\"ladders\": [{\"name\": \"all\", \"credit_months\": 1, \"steps\": [{\"percent\": 100}]}],"
  printf "\"events\": [{%s: \"book\", \"guest\": \"Ann\", \"sails\": \"2020-06-01\", ", on
  print "\"fare\": 2000, \"taxes\": 2000, \"ladder\": \"all\"}"
  for (n = 1; n <= 2000; n++) {
    printf ",{%s: \"pay\", \"id\": \"P%d\", \"payer\": \"Ann\", \"amount\": 2, \"taxes\": 1}\n", on, n
  }
  for (n = 1; n <= 1000; n++) printf ",{%s: \"set_taxes\", \"taxes\": %.2f}\n", on, 2000 - n * 1.5
  print "]}"
}' > taxes.json

expect_line 'Refunded  *0.00  *1,500.00' statement taxes.json --on 2020-01-01
expect_line 'now  *1.00  refund (taxes)' trace taxes.json --on 2020-01-01
expect_line 'returns 500.00 in cash' quote-cancel taxes.json B --on 2020-01-01
expect_line 'returns 400.00 in cash' quote-move taxes.json B 2020-07-01 --taxes 100 --on 2020-01-01

# Output that can't be written has its own exit code.
if [ -w /dev/full ]; then
  code=0
  "$PROGRAM" statement long.json > /dev/full 2> out || code=$?
  [ "$code" -eq 101 ] || { echo "a full disk: expected exit code 101, but got $code"; exit 1; }
fi
