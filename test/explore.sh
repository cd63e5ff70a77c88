#!/bin/sh
# Explores whole searches on real terminals.
set -eu
. "$(dirname "$0")/helpers"
cp "$examples"/*.txt .

# The toy's lost update. The halt is blocked when it ends inside the amendment, which is in all 35
# orders but the one where it goes first and the 15 where it has the last step.
use_toy
explore 1 halt.txt limits.txt
expect_text out 'Anomaly 1, from 33 schedules. Simplest: halt:1,limits:4,halt:2'
expect_text out 'halt was blocked by limits in 19 schedules.'
expect_text out 'Schedules: 35 in all, 35 tried, 0 impossible, 0 untried.'

# Replaying the schedule tells the same story.
sed -n '/^Anomaly 1/,/^$/s/^  //p' out > reported
replay 0 halt:1,limits:4,halt:2 halt.txt limits.txt
diff reported out

# The toy's deadlock.
explore 1 match-acme.txt match-bolt.txt
expect_text out 'Simplest: match-acme:1,match-bolt:2,match-acme:1'
expect_text out 'match-acme | [deadlocked]'
expect_text out 'Schedules: 20 in all, 8 tried, 12 impossible, 0 untried.'

# Two amendments take turns by their lock, so either may win, and neither is an anomaly.
steps other 'limits ACME' 1 2 yes
explore 0 limits.txt other
expect_text out 'Serial outcome 2'
expect_text out 'Schedules: 70 in all, 8 tried, 62 impossible, 0 untried.'
expect_text out 'Every outcome matches a serial run.'

explore 0 --budget 2 halt.txt limits.txt
expect_text out 'Schedules: 35 in all, 2 tried, 0 impossible, 33 untried.'
expect_text out 'Every outcome so far matches a serial run.'

# Both operators are told that they won, though the state is that of a serial run.
use_shell_exchange
steps ann 'taken=$(cat state)' 'test -z "$taken" && echo won; echo sold > state'
explore 0 ann ann
explore 1 --replies ann ann
test "$(grep -c '| won' out)" = 2

# Serial outcomes that differ only in their replies are listed apart, with the same state.
cp ann bob
explore 1 --replies ann bob
expect_output <<'END'
Serial outcome 1, from 1 schedule. Simplest: ann:2,bob:2
  sold

Serial outcome 2, from 1 schedule. Simplest: bob:2,ann:2
  sold

Anomaly 1, from 4 schedules. Simplest: ann:1,bob:2,ann:1
  ann | sh> taken=$(cat state)
  bob | sh> taken=$(cat state)
  bob | sh> test -z "$taken" && echo won; echo sold > state
  bob | won
  ann | sh> test -z "$taken" && echo won; echo sold > state
  ann | won
  Final state:
    sold

Schedules: 6 in all, 6 tried, 0 impossible, 0 untried.
1 outcome differs from every serial run.
END

# States that differ only in bytes that aren't UTF-8 are different outcomes.
steps ann 'printf "\376" >> state' 'printf "\376" >> state'
steps bob 'printf "\377" >> state'
explore 1 ann bob
expect_text out 'Serial outcome 2'
expect_text out 'Anomaly 1, from 1 schedule. Simplest: ann:1,bob:1,ann:1'

# So are such replies.
steps ann 'printf "\376" > state' 'cat state; : > state'
steps bob 'if test -s state; then printf "\377" > state; fi'
explore 0 ann bob
explore 1 --replies ann bob
expect_text out 'Anomaly 1, from 1 schedule. Simplest: ann:1,bob:1,ann:1'

# A reply is the same even if a wait came in the middle of a character.
steps ann 'flock 9' 'flock -u 9'
steps bob 'printf "\303"; flock 9; printf "\251\n"'
explore 0 --replies ann bob

# That's so wherever the bytes are cut, whether or not they're UTF-8.
printf '\342\202\254\360\237\223\210\342\202\377' > bytes
for cut in 1 2 3 4 5 6 7 8 9; do
  steps bob "head -c $cut $PWD/bytes; flock 9; tail -c +$((cut + 1)) $PWD/bytes"
  explore 0 --replies ann bob
done

# No trial sees a file from an earlier one, and the terminals get each order of steps just once,
# apart from the second play of each anomaly.
for name in a b c; do
  steps $name "printf $name >> state; printf $name >> $PWD/log" \
    "printf $name >> state; printf $name >> $PWD/log; test ! -e $name && touch $name || exit 9"
done
explore 1 a b c
refuse_text out 'exited'
expect_text out '84 outcomes differ from every serial run.'
test "$(wc -c < log)" = $(((90 + 84) * 6))
test "$(fold -w 6 log | uniq -d | wc -l)" = 84
test "$(fold -w 6 log | sort -u | wc -l)" = 90

# An exchange that keeps state outside its folder is caught.
use_edited_exchange "s|: > state|echo x >> $PWD/kept; cp $PWD/kept state|"
explore 2 a b
expect_text err "didn't start in the same state"
expect_text out '1 tried, 0 impossible, 5 untried.'

use_shell_exchange
steps slow 'sleep 600'
explore 2 --patience 2s a slow
expect_text err 'slow gave no prompt in time in the serial run a:2,slow:1'
