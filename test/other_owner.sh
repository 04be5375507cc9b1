#!/bin/sh
# Runs the built program, $PROGRAM, where Linux won't tell it whether a file is open: the files are
# another user's, and it lacks the capability that lets root ask.
. "$(dirname "$0")/helpers.sh"

without_lease='setpriv --bounding-set=-lease --inh-caps=-lease'
give_away() { chown 54321 "$1"; }

: > source
if ! give_away source || ! $without_lease true; then
  echo 'skipped: this needs root and setpriv'
  exit 0
fi

# begin FILE: writes half of a revision, and leaves it open.
begin() {
  exec 3> "drop/$1"
  give_away "drop/$1"
  printf 'key,amount\nA,1\n' >&3
}

finish() {
  printf 'B,2\n' >&3
  exec 3>&-
}

waiting() { logged "waiting for the sender to close the file file=\"$1.r1.csv\""; }
whole() { logged "batch=\"$1\" revision=1 report=\"0001-r1-accepted\" reason=\"2 added"; }

mkdir drop
start 100ms $without_lease

# An open upload stays open when it's renamed or touched.
begin .up
mv drop/.up drop/renamed.r1.csv
waiting renamed
finish
whole renamed

begin touched.r1.csv
sleep 0.02  # The disk's clock has to tick.
touch drop/touched.r1.csv
waiting touched
finish
whole touched

# A sender may set a file's date or mode before it closes it.
printf 'key,amount\nA,1\nB,2\n' > source
cp -p source drop/copied.r1.csv
whole copied

begin .up
printf 'B,2\n' >&3
chmod 664 drop/.up
exec 3>&-
mv drop/.up drop/mode.r1.csv
whole mode

# Linux reports a change of date alone as a write, whether the file is closed or open.
begin dated.r1.csv
finish
touch -c -m -d yesterday drop/dated.r1.csv
whole dated

begin early.r1.csv
touch -c -m -d yesterday drop/early.r1.csv
waiting early
finish
whole early

# So it does a trim by the file's name. That file waits until it's released.
cp -p source drop/.up
printf 'C,3\n' >> drop/.up
perl -e 'truncate "drop/.up", 19'
mv drop/.up drop/trimmed.r1.csv
waiting trimmed
: >> drop/trimmed.r1.csv
whole trimmed

test "$(ls out/* | grep -c accepted)" = "$(ls drop | wc -l)"
