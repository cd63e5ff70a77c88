#!/bin/sh
# A console that's still there when its patience runs out after the hang-up didn't end in time.
set -eu
. "$(dirname "$0")/helpers"

# Ann's never ends if bob is in the middle of his work.
steps ann "trap '' HUP; trap 'test -e busy && sleep 60' EXIT"
steps bob ': > busy' 'rm busy'
explore 1 --patience 2s ann bob
expect_output <<'END'
Serial outcome 1, from 2 schedules. Simplest: ann:1,bob:2

Anomaly 1, from 1 schedule. Simplest: bob:1,ann:1,bob:1
  bob | sh> : > busy
  ann | sh> trap '' HUP; trap 'test -e busy && sleep 60' EXIT
  ann | [didn't end in time]
  bob | sh> rm busy
  Final state:

Schedules: 3 in all, 3 tried, 0 impossible, 0 untried.
1 outcome differs from every serial run.
END

# A console that stays on is killed, which frees its lock.
steps ann "flock 9; trap '' HUP; trap 'sleep 600' EXIT"
steps bob 'flock -n 9 && echo bob >> state'
replay 0 --patience 3s ann:1 ann bob
expect_state bob

# Replays ann's only step, $1, while bob has the lock for a time.
play_ann() {
  steps ann "$1"
  replay 0 --patience 2s bob:1,ann:1 ann bob
}

leaving() { echo "trap '' HUP; trap '$1' EXIT"; }
late="ann didn't end in time"
steps bob 'flock 9' :

# It makes no difference what keeps the console there.
for hang in 'sleep 60' 'while :; do :; done' 'kill -STOP $$' 'exec sleep 60' \
  'flock 8; flock lock8 true' 'until flock -n 9; do sleep 0.05; done'; do
  play_ann "$(leaving "$hang")"
  expect_remarks "$late"
done

play_ann "trap 'sleep 60' HUP"
expect_remarks "$late"
play_ann "$(leaving 'flock 9; sleep 60')"
expect_remarks 'ann blocked by bob' 'ann woken' "$late"

# One that ends in time has no remark, whatever it leaves running, and however long it was blocked.
play_ann "$(leaving 'sleep 0.3')"
expect_no_remarks
play_ann "$(leaving 'sleep 60 &')"
expect_no_remarks
play_ann 'setsid sleep 60 &'
expect_no_remarks
steps bob 'flock 9' 'sleep 0.8' 'sleep 0.8' 'sleep 0.8'
play_ann "$(leaving 'flock 9; sleep 0.1')"
expect_remarks 'ann blocked by bob' 'ann woken'

# A session that gave no prompt in time keeps that ending.
steps bob : :
play_ann "trap '' HUP; sleep 60"
expect_remarks 'ann gave no prompt in time'

# In a serial run it's an ending like any other.
steps ann "$(leaving 'sleep 60')"
steps bob :
explore 0 --patience 2s ann bob
expect_output <<'END'
Serial outcome 1, from 2 schedules. Simplest: ann:1,bob:1
  ann didn't end in time

Schedules: 2 in all, 2 tried, 0 impossible, 0 untried.
Every outcome matches a serial run.
END

# It's listed after the state.
steps bob 'echo bob >> state'
explore 0 --patience 1s ann bob
expect_output <<'END'
Serial outcome 1, from 2 schedules. Simplest: ann:1,bob:1
  bob
  ann didn't end in time

Schedules: 2 in all, 2 tried, 0 impossible, 0 untried.
Every outcome matches a serial run.
END
