#!/bin/sh
# A console that's still there when its patience runs out after the hang-up didn't end in time.
set -eu
. "$(dirname "$0")/helpers"

# Runs a command on the shell exchange, and checks its exit code.
run() {
  wanted=$1 command=$2
  shift 2
  expect_exit "$wanted" "$PROGRAM" "$command" --exchange ./shell-exchange --patience 2s "$@"
}

# Ann's never ends if bob is in the middle of his work.
steps ann "trap '' HUP; trap 'test -e busy && sleep 60' EXIT"
steps bob ': > busy' 'rm busy'
run 1 explore ann bob
expect_output <<'END'
Serial outcome 1, from 2 schedules. Simplest: ann:1,bob:2

Anomaly 1, from 1 schedule. Simplest: bob:1,ann:1,bob:1
  bob | sh> : > busy
  ann | sh> trap '' HUP; trap 'test -e busy && sleep 60' EXIT
  ann | [didn't end in time]
  bob | sh> rm busy
  Final state:

Schedules: 3 in all, 3 tried, 0 impossible, 0 untried.
1 outcome differs from every serial run.
END

# A setup that ends so has left half of its save.
steps opening "trap '' HUP; trap 'echo one >> state; sleep 60; /bin/echo two >> state' EXIT"
steps ann true
run 2 replay --setup opening ann:1 ann
expect_text err "the setup failed: didn't end in time"
test ! -s out

# Checks the remarks on ann when her only step is $2, while bob has the lock for a time.
expect_ann() {
  steps ann "$2"
  run 0 replay bob:1,ann:1 ann bob
  remarks=$(sed -n 's/^ann | \[\(.*\)\]$/\1/p' out | paste -s -d ,)
  test "$remarks" = "$1" || { echo "expected '$1', but got: $(cat out)"; exit 1; }
}

leaving() { echo "trap '' HUP; trap '$1' EXIT"; }
late="didn't end in time"
steps bob 'flock 9' :

# It makes no difference what keeps the console there.
for hang in 'sleep 60' 'while :; do :; done' 'kill -STOP $$' 'exec sleep 60' \
  'flock 8; flock lock8 true' 'until flock -n 9; do sleep 0.05; done'; do
  expect_ann "$late" "$(leaving "$hang")"
done

expect_ann "$late" "trap 'sleep 60' HUP"
expect_ann "blocked by bob,woken,$late" "$(leaving 'flock 9; sleep 60')"

# One that ends in time has no remark, whatever it leaves running, and however long it was blocked.
expect_ann '' "$(leaving 'sleep 0.3')"
expect_ann '' "$(leaving 'sleep 60 &')"
expect_ann '' 'setsid sleep 60 &'
steps bob 'flock 9' 'sleep 0.8' 'sleep 0.8' 'sleep 0.8'
expect_ann 'blocked by bob,woken' "$(leaving 'flock 9; sleep 0.1')"

# A session that gave no prompt in time keeps that ending.
steps bob : :
expect_ann 'gave no prompt in time' "trap '' HUP; sleep 60"

# In a serial run it's an ending like any other.
steps ann "$(leaving 'sleep 60')"
steps bob :
run 0 explore ann bob
expect_output <<'END'
Serial outcome 1, from 2 schedules. Simplest: ann:1,bob:1
  ann didn't end in time

Schedules: 2 in all, 2 tried, 0 impossible, 0 untried.
Every outcome matches a serial run.
END

# It's listed after the state.
steps bob 'echo bob >> state'
expect_exit 0 "$PROGRAM" explore --exchange ./shell-exchange --patience 1s ann bob
expect_output <<'END'
Serial outcome 1, from 2 schedules. Simplest: ann:1,bob:1
  bob
  ann didn't end in time

Schedules: 2 in all, 2 tried, 0 impossible, 0 untried.
Every outcome matches a serial run.
END
