#!/bin/sh
# Each step has all of --patience, and time spent blocked is free.
set -eu
. "$(dirname "$0")/helpers"

# Ann's script takes longer than that in all, and bob is blocked for the whole of it.
steps ann 'flock 9' 'sleep 0.8' 'sleep 0.8' 'sleep 0.8' 'sleep 0.8; echo ann >> state'
steps bob 'flock 9; sleep 0.1; echo bob >> state'
replay 0 --patience 3s ann:1,bob:1 ann bob
refuse_text out 'no prompt'
expect_state ann bob

# A step's time before a wait and after it is added up.
steps ann 'flock 9' ':'
steps bob 'sleep 1; flock 9; sleep 2.9'
replay 0 --patience 3s ann:1,bob:1 ann bob
expect_text out 'bob | [woken]'
expect_text out 'bob | [gave no prompt in time]'

# A session that was blocked when its patience ran out gets all of it again.
steps ann 'flock 9' ':'
steps bob 'until flock -n 9; do sleep 0.05; done; sleep 2; echo bob >> state'
replay 0 --patience 3s ann:1,bob:1 ann bob
expect_state bob
