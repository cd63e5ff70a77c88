#!/bin/sh
# Four operators queue for the toy's locks, in two searches that run at once. Their reports have to
# be the same, however the machine schedules the processes.
set -eu
. "$(dirname "$0")/helpers"
use_toy
set -- "$examples/match-acme.txt" "$examples/match-bolt.txt" "$examples/limits.txt" "$examples/halt.txt"

"$PROGRAM" explore --budget 200 --replies "$@" > other || test $? = 1 &
explore 1 --budget 200 --replies "$@"
wait $!
diff other out
expect_text out 'Schedules: 1,201,200 in all, 200 tried'
expect_text out '[deadlocked]'
