#!/bin/sh
# Tests the built program, $PROGRAM, with real files and signals.
. "$(dirname "$0")/helpers.sh"

reported() { wait_for grep -qsxF -- "$2" "out/$1/report.txt"; }

mkdir drop
start 100ms

# A file may be written in place, renamed into place or linked into place.
printf 'key,amount\nA,1\nB,2\n' > drop/rent.r1.csv
printf 'key,amount\nA,5\nA,6\n' > drop/.upload
mv drop/.upload drop/rent.r2.csv
printf 'key,amount\nA,5\n' > elsewhere
ln elsewhere drop/rent.r3.csv
reported rent/0002-r2-rejected '  key A is repeated, on lines 2, 3'
reported rent/0003-r3-accepted 'Total: 3.00 -> 5.00 (+2.00)'

# Half a file isn't read, even if it was opened before the differ started.
kill -KILL $differ
wait $differ || true
(printf 'key,amount\nA,5\nC,1'; wait_for test -e go; printf '00\n') > drop/rent.r4.csv &
wait_for test -s drop/rent.r4.csv
start 100ms
logged 'waiting for the sender to close the file file="rent.r4.csv"'
touch go
reported rent/0004-r4-accepted 'Total: 5.00 -> 105.00 (+100.00)'

# A copy can be checked by hand, and an edited baseline is named in the log.
(cd out/rent/0004-r4-accepted && sha256sum -c revision.sha256)
sed -i s/C,100/C,900/ out/rent/0004-r4-accepted/revision.csv
printf 'key,amount\nA,5\nC,900\n' > drop/rent.r5.csv
logged '0004-r4-accepted is damaged'

# Some SFTP servers rename an upload by linking it.
ln elsewhere drop/rent.r5.CSV
logged 'warn: ignored file="rent.r5.CSV"'

# What a sender could plant is left alone.
ln -s ../elsewhere drop/link.r1.csv
mkfifo drop/pipe.r1.csv
mkdir drop/folder.r1.csv
for name in link pipe folder; do logged "warn: ignored file=\"$name.r1.csv\""; done
test "$(ls out)" = rent
test "$(ls out/rent | wc -l)" = 4

# It stops when there's nothing left to watch.
rm -r drop
logged 'batchdiff: the drop folder was removed or moved'
status=0
wait $differ || status=$?
trap - EXIT
test $status = 1
