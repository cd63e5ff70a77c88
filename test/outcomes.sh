#!/bin/sh
# Outcomes are compared byte for byte, and with --replies they include what the consoles printed.
set -eu
. "$(dirname "$0")/helpers"

# Both operators are told that they won, though the state is that of a serial run.
steps ann 'taken=$(cat state)' 'test -z "$taken" && echo won; echo sold > state'
explore 0 ann ann
explore 1 --replies ann ann
test "$(grep -c '| won' out)" = 2

# Serial outcomes that differ only in their replies are listed apart, with the same state.
cp ann bob
explore 1 --replies ann bob
expect_output <<'END'
Serial outcome 1, from 1 schedule. Simplest: ann:2,bob:2
  sold

Serial outcome 2, from 1 schedule. Simplest: bob:2,ann:2
  sold

Anomaly 1, from 4 schedules. Simplest: ann:1,bob:2,ann:1
  ann | sh> taken=$(cat state)
  bob | sh> taken=$(cat state)
  bob | sh> test -z "$taken" && echo won; echo sold > state
  bob | won
  ann | sh> test -z "$taken" && echo won; echo sold > state
  ann | won
  Final state:
    sold

Schedules: 6 in all, 6 tried, 0 impossible, 0 untried.
1 outcome differs from every serial run.
END

# States that differ only in bytes that aren't UTF-8 are different outcomes.
steps ann 'printf "\376" >> state' 'printf "\376" >> state'
steps bob 'printf "\377" >> state'
explore 1 ann bob
expect_text out 'Serial outcome 2'
expect_text out 'Anomaly 1, from 1 schedule. Simplest: ann:1,bob:1,ann:1'

# So are such replies.
steps ann 'printf "\376" > state' 'cat state; : > state'
steps bob 'if test -s state; then printf "\377" > state; fi'
explore 0 ann bob
explore 1 --replies ann bob
expect_text out 'Anomaly 1, from 1 schedule. Simplest: ann:1,bob:1,ann:1'

# A reply is the same even if a wait came in the middle of a character.
steps ann 'flock 9' 'flock -u 9'
steps bob 'printf "\303"; flock 9; printf "\251\n"'
explore 0 --replies ann bob

# That's so wherever the bytes are cut, whether or not they're UTF-8.
printf '\342\202\254\360\237\223\210\342\202\377' > bytes
for cut in 1 2 3 4 5 6 7 8 9; do
  steps bob "head -c $cut $PWD/bytes; flock 9; tail -c +$((cut + 1)) $PWD/bytes"
  explore 0 --replies ann bob
done
