# What the scripts share. Each runs in an empty folder, with the built program in $PROGRAM. This
# file has no #! line, so it isn't run as a test.
set -eu

# How long a wait may take, in seconds.
patience=30

# wait_for TEST...: waits for the test to pass, or ends the script.
wait_for() {
  for _ in $(seq $((patience * 10))); do
    if "$@"; then return; fi
    sleep 0.1
  done
  echo "still not true: $*"
  show_log
  exit 1
}

logged() { wait_for grep -qF -- "$1" log; }

show_log() { cut -c -200 log; }

# start SETTLE [WRAPPER...]: starts the differ on drop and out, with a new log. Its id is $differ,
# and it's stopped when the script ends.
start() {
  settle=$1
  shift
  : > log
  "$@" "$PROGRAM" drop out --settle "$settle" 2>> log &
  differ=$!
  trap 'kill $differ 2> /dev/null || true' EXIT
  logged 'info: watching'
}

# The most memory that the differ has used, in kB.
peak_memory() { awk '/VmHWM/ { print $2 }' "/proc/$differ/status"; }

# run_large_batch LAST: starts the differ on what's in drop, and waits for the whole of the log's
# line on revision LAST.
run_large_batch() {
  patience=120
  start 0s
  wait_for grep -q "revision=$1 .*\"\$" log
  show_log
  echo "peak memory: $(peak_memory) kB"
}
