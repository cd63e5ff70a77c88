#!/bin/sh
# What an exchange is given for each trial, and what happens if it doesn't do its part.
set -eu
. "$(dirname "$0")/helpers"

# Each session has a terminal of its own, which takes the longest step whole.
steps ann 'test -t 0 && tty >> state' "x=$(printf '%04093d' 0)" 'echo "size ${#x}"'
replay 0 ann:1,ann-2:1 ann ann
test "$(grep '^  /dev/pts/' out | sort -u | wc -l)" = 2
expect_text out 'size 4093'

# No trial sees a file from an earlier one, and the terminals get each order of steps just once,
# apart from the second play of each anomaly.
for name in a b c; do
  steps $name "printf $name >> state; printf $name >> $PWD/log" \
    "printf $name >> state; printf $name >> $PWD/log; test ! -e $name && touch $name || exit 9"
done
explore 1 a b c
refuse_text out 'exited'
expect_text out '84 outcomes differ from every serial run.'
test "$(wc -c < log)" = $(((90 + 84) * 6))
test "$(fold -w 6 log | uniq -d | wc -l)" = 84
test "$(fold -w 6 log | sort -u | wc -l)" = 90

# An exchange that keeps state outside its folder is caught.
use_edited_exchange "s|: > state|echo x >> $PWD/kept; cp $PWD/kept state|"
explore 2 a b
expect_text err "didn't start in the same state"
expect_text out '1 tried, 0 impossible, 5 untried.'

# So is one that can't be run, or whose console gives no prompt.
exchange=./missing
replay 2 ann:1 ann
expect_text err "the exchange's init failed"
exchange=true
replay 2 ann:1 ann
expect_text err "console 1 didn't open at a prompt"
