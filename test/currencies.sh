#!/bin/sh
# Runs large batches in every possible currency through the built program, $PROGRAM.
. "$(dirname "$0")/helpers.sh"
payments=${PAYMENTS:-200000}
codes=$((26 * 26 * 26))

mkdir drop
awk -v n="$payments" '
function code(i) { return sprintf("%c%c%c", 65 + int(i / 676) % 26, 65 + int(i / 26) % 26, 65 + i % 26) }
BEGIN {
  for (r = 1; r <= 2; r++) print "key,amount,currency,payee,iban" > ("drop/big.r" r ".csv")
  for (i = 0; i < n; i++) {
    # Each payment moves to the next currency, so only two totals change.
    rest = sprintf(",Supplier %d,DE%020d", i, i)
    print "P" i ",10," code(i) rest > "drop/big.r1.csv"
    print "P" i ",10," code(i + 1) rest > "drop/big.r2.csv"
  }
}'

run_large_batch 2

report=out/big/0002-r2-accepted/report.txt
test "$(grep -c '^Total [A-Z]*:' $report)" = $codes
test "$(grep -c '^Total .*([-+]10[.0]*)$' $report)" = 2
test "$(grep -c '^    currency: ' $report)" = "$payments"
grep -qF "$payments amended, 0 unchanged, total -10.00 AAA, 0.00 AAB, " log
test "$(grep revision=2 log | grep -o '[0-9] [A-Z][A-Z][A-Z]' | wc -l)" = $codes
