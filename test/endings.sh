#!/bin/sh
# A console may exit, be killed or hang in a step.
set -eu
. "$(dirname "$0")/helpers"

# Each of those is told apart.
steps ann 'echo bye; exit 3' ':'
steps bob 'kill -SEGV $$'
steps cy 'sleep 600' ':'
replay 0 --patience 2s ann:1 ann bob cy
expect_text out 'ann | bye'
expect_text out 'ann | [exited with code 3 and 1 step left]'
expect_text out 'bob | [killed by signal 11]'
expect_text out 'cy  | [gave no prompt in time]'

# A console's exit code is reported even if it leaves something running, whose lock is then freed.
steps ann "trap '' HUP; flock 9; sleep 600 & exit 3" :
steps bob 'flock -n 9 && echo bob >> state'
replay 0 --patience 3s ann:1 ann bob
expect_text out 'ann | [exited with code 3 and 1 step left]'
expect_state bob

# A serial run that gives no prompt stops the search.
steps ann : :
steps slow 'sleep 600'
explore 2 --patience 2s ann slow
expect_text err 'slow gave no prompt in time in the serial run ann:2,slow:1'
