#!/bin/sh
# Runs a large batch whose keys lose their leading zeros through the built program, $PROGRAM.
. "$(dirname "$0")/helpers.sh"
payments=${PAYMENTS:-200000}

mkdir drop
awk -v n="$payments" 'BEGIN {
  for (r = 1; r <= 3; r++) print "key,amount,payee,iban,due" > ("drop/big.r" r ".csv")
  for (i = 1; i <= n; i++) {
    rest = sprintf(",Supplier %d,DE%020d,2027-02-01", i, i)
    print sprintf("%012d", i) ",10" rest > "drop/big.r1.csv"
    print i "," (i == 7 ? 11 : 10) rest > "drop/big.r2.csv"
    print (i % 2 ? "0" i : i - 1) ",10" rest > "drop/big.r3.csv"
  }
}'

run_large_batch 3

grep -qF "0 added, 0 removed, 1 amended, $((payments - 1)) unchanged, total +1.00" log
test "$(grep -c '^  [1-9]' out/big/0002-r2-accepted/report.txt)" = "$payments"
test "$(grep -c '^  key 0.* is repeated' out/big/0003-r3-rejected/report.txt)" = $((payments / 2))
