#!/bin/sh
# A console that's still there when its patience runs out after the hang-up didn't end in time.
set -eu
. "$(dirname "$0")/helpers"

# Runs a command on the shell exchange, and checks its exit code.
run() {
  wanted=$1 command=$2
  shift 2
  expect_exit "$wanted" "$PROGRAM" "$command" --exchange ./shell-exchange --patience 2s "$@"
}

# Ann's never ends if bob is in the middle of his work.
steps ann "trap '' HUP; trap 'test -e busy && sleep 60' EXIT"
steps bob ': > busy' 'rm busy'
run 1 explore ann bob
expect_output <<'END'
Serial outcome 1, from 2 schedules. Simplest: ann:1,bob:2

Anomaly 1, from 1 schedule. Simplest: bob:1,ann:1,bob:1
  bob | sh> : > busy
  ann | sh> trap '' HUP; trap 'test -e busy && sleep 60' EXIT
  ann | [didn't end in time]
  bob | sh> rm busy
  Final state:

Schedules: 3 in all, 3 tried, 0 impossible, 0 untried.
1 outcome differs from every serial run.
END

# A setup that ends so has left half of its save.
steps opening "trap '' HUP; trap 'echo one >> state; sleep 60; /bin/echo two >> state' EXIT"
steps ann true
run 2 replay --setup opening ann:1 ann
expect_text err "the setup failed: didn't end in time"
test ! -s out
