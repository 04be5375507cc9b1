#!/bin/sh
# Gives the built program, $PROGRAM, files that don't fit in its memory.
. "$(dirname "$0")/helpers.sh"

# Other batches have to go on, and so does this one, from its baseline, once the file is removed.
survives() {
  printf 'key,amount\nA,1\n' > "drop/$1.r1.csv"
  mv upload "drop/$1.r2.csv"
  logged "error: failed, and will try again file=\"$1.r2.csv\" reason=\"the work ran out of memory\""
  printf 'key,amount\nA,1\n' > "drop/after-$1.r1.csv"
  logged "accepted batch=\"after-$1\""

  rm "drop/$1.r2.csv"
  printf 'key,amount\nA,3\n' > "drop/$1.r3.csv"
  logged "accepted batch=\"$1\" revision=3"
  grep -qxF 'Total: 1.00 -> 3.00 (+2.00)' "out/$1/0002-r3-accepted/report.txt"
}

mkdir drop
start 100ms env STET_MEMORY=100M

truncate -s 1T upload  # It takes no room on the disk.
survives huge

# These can be read, and run out later: as a copy, as rows, and as a column's name for each cell.
truncate -s 80M upload
survives copied
awk 'BEGIN { print "key,amount"; for (i = 0; i < 2000000; i++) print i ",1" }' > upload
survives rows
awk 'BEGIN {
  for (i = 0; i < 10000; i++) name = name "0123456789"
  print "key,amount," name
  for (i = 0; i < 5000; i++) print i ",1,x"
}' > upload
survives heading

# The limit is a loose one, but the last two would each take more than this.
test "$(peak_memory)" -lt 400000
