#!/bin/sh
# When `show` fails after a schedule, the message gives that schedule, and `replay` tells its story.
set -eu
. "$(dirname "$0")/helpers"

# This `show` runs $FAULT on a state with a repeated line.
use_strict_exchange() {
  use_edited_exchange 's/show) /&test -z "$(sort state | uniq -d)" || eval "$FAULT"; /'
}

use_strict_exchange

export FAULT='echo corrupt >&2; exit 1'
steps ann 'n=$(wc -l < state)' 'echo $n >> state'
steps bob 'n=$(wc -l < state); echo $n >> state'
explore 2 --patience 2s ann bob
expect_text err ann:1,bob:1,ann:1
expect_text err 'show failed with code 1: corrupt'
expect_output <<'END'
Serial outcome 1, from 2 schedules. Simplest: ann:2,bob:1
  0
  1

Schedules: 3 in all, 2 tried, 0 impossible, 1 untried.
Every outcome so far matches a serial run.
END

mv err message
replay 2 --patience 2s ann:1,bob:1,ann:1 ann bob
diff message err
expect_output <<'END'
ann | sh> n=$(wc -l < state)
bob | sh> n=$(wc -l < state); echo $n >> state
ann | sh> echo $n >> state
END

# With dividers, the story has its overlaps, and the message has the rest of the schedule.
replay 2 --patience 2s --divider --- ann:1,bob:1 ann bob
diff message err
expect_output <<'END'
ann | sh> n=$(wc -l < state)
bob | sh> n=$(wc -l < state); echo $n >> state
ann | sh> echo $n >> state
Overlap: ann 1 (n=$(wc -l < state)) and bob 1 (n=$(wc -l < state); echo $n >> state)
END

# Checks that a search stops at the schedule $1, and that a replay of it stops in the same words,
# having printed all but the final state. The options and scripts follow.
expect_found_again() {
  schedule=$1
  shift
  explore 2 --patience 2s "$@"
  expect_text err " $schedule, the exchange's show failed"
  mv err message
  use_shell_exchange
  replay 0 "$schedule" "$@"
  sed '/^Final state:$/,$d' out > transcript
  use_strict_exchange
  replay 2 --patience 2s "$schedule" "$@"
  diff message err
  expect_output < transcript
}

# That's so however `show` fails, and however much it has to say.
for FAULT in 'exit 3' 'kill -SEGV $$' 'exec sleep 60' 'seq 30000 >&2; exit 1'; do
  expect_found_again ann:1,bob:1,ann:1 ann bob
done

FAULT='exit 1'
expect_found_again ann:1,bob:1,ann:1 --divider --- ann bob
expect_text out 'Overlap: ann 1'

cp ann 'zoë "z"'
expect_found_again 'zoë_"z":1,bob:1,zoë_"z":1' 'zoë "z"' bob

# It's so after a serial run, and after a trial that leaves steps over.
steps cy 'echo 0 >> state'
expect_found_again ann:2,cy:1 ann cy
steps dee 'flock 8; n=$(wc -l < state)' 'echo $n >> state; flock 9' :
steps eve 'flock 9; n=$(wc -l < state)' 'echo $n >> state; flock 8' :
expect_found_again dee:1,eve:2,dee:1 dee eve
expect_text out '[deadlocked]'

# A replay gives all of its schedule, though it was told only the start, and however long that is.
{ cat cy; yes : | head -n 299; } > long
cp long other
turns=$(yes long:1,other:1 | head -n 299 | paste -s -d ,)
replay 2 --patience 2s "$turns" long other
expect_text err " ${turns%1}2,long:1, the exchange's show failed"

# It's so in an anomaly's second play.
FAULT="test ! -e $PWD/shown || exit 1; : > $PWD/shown"
explore 2 --patience 2s ann bob
expect_text err " ann:1,bob:1,ann:1, the exchange's show failed"
expect_text out '2 tried, 0 impossible, 1 untried.'

# No schedule is blamed for the opening state.
FAULT='exit 1'
steps opening 'echo 0 >> state' 'echo 0 >> state'
replay 2 --patience 2s --setup opening ann:1 ann
expect_text err "keystrokes: the exchange's show failed"
test ! -s out
