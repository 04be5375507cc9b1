#!/bin/sh
# Runs a large batch whose keys lose their zeros through the built program, $PROGRAM. It runs in an
# empty folder.
set -eu
payments=${PAYMENTS:-200000}

mkdir drop
awk -v n="$payments" 'BEGIN {
  for (r = 1; r <= 3; r++) print "key,amount,payee,iban,due" > ("drop/big.r" r ".csv")
  for (i = 1; i <= n; i++) {
    rest = sprintf(",Supplier %d,DE%020d,2027-02-01", i, i)
    print sprintf("%012d", i) ",10" rest > "drop/big.r1.csv"
    print i "," (i == 7 ? 11 : 10) rest > "drop/big.r2.csv"
    print (i % 2 ? "0" i : i - 1) ",10" rest > "drop/big.r3.csv"
  }
}'

"$PROGRAM" drop out --settle 0s 2> log &
differ=$!
trap 'kill $differ 2> /dev/null || true' EXIT
for _ in $(seq 1200); do
  if grep -q 'revision=3' log; then break; fi
  sleep 0.1
done
cat log
grep VmHWM "/proc/$differ/status"

grep -qF "0 added, 0 removed, 1 amended, $((payments - 1)) unchanged, total +1.00" log
test "$(grep -c '^  [1-9]' out/big/0002-r2-accepted/report.txt)" = "$payments"
test "$(grep -c '^  key 0.* is repeated' out/big/0003-r3-rejected/report.txt)" = $((payments / 2))
