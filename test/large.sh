#!/bin/sh
# Runs large batches through the built program, $PROGRAM.
. "$(dirname "$0")/helpers.sh"
payments=${PAYMENTS:-200000}

mkdir drop
awk -v n="$payments" 'BEGIN {
  for (r = 1; r <= 3; r++) print "key,amount,payee,iban,due" > ("drop/big.r" r ".csv")
  for (i = 1; i <= n; i++) {
    rest = sprintf(",Supplier %d,DE%020d,2027-02-01", i, i)
    print "P" i ",10.00" rest > "drop/big.r1.csv"

    # A quarter each are replaced by a new key, raised by a cent or lowered by three.
    class = i % 4
    print (class == 0 ? "N" : "P") i "," (class == 1 ? "10.01" : class == 2 ? "9.97" : "10") rest > "drop/big.r2.csv"
    print "P" (i % (n / 2)) ",1" rest > "drop/big.r3.csv"
  }
}'

run_large_batch 3

quarter=$((payments / 4))
grep -qF "$quarter added, $quarter removed, $((quarter * 2)) amended, $quarter unchanged, total -$((quarter / 50)).00" log
test "$(grep -c '^  [NP]' out/big/0002-r2-accepted/report.txt)" = $((quarter * 5))
test "$(grep -c 'is repeated' out/big/0003-r3-rejected/report.txt)" = $((payments / 2))
