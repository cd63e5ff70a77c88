#!/bin/sh
# Whole searches find the toy's faults, and count their schedules.
set -eu
. "$(dirname "$0")/helpers"
use_toy
cp "$examples"/*.txt .

# The toy's lost update. The halt is blocked when it ends inside the amendment, which is in all 35
# orders but the one where it goes first and the 15 where it has the last step.
explore 1 halt.txt limits.txt
expect_text out 'Anomaly 1, from 33 schedules. Simplest: halt:1,limits:4,halt:2'
expect_text out 'halt was blocked by limits in 19 schedules.'
expect_text out 'Schedules: 35 in all, 35 tried, 0 impossible, 0 untried.'

# Replaying the schedule tells the same story.
sed -n '/^Anomaly 1/,/^$/s/^  //p' out > reported
replay 0 halt:1,limits:4,halt:2 halt.txt limits.txt
diff reported out

# The toy's halt waits for the amendment, and then undoes it.
replay 0 halt:1,limits:1,halt:2 halt.txt limits.txt
expect_text out 'halt   | [blocked by limits]'
expect_text out 'ACME halted 90..110'

# The toy's deadlock.
explore 1 match-acme.txt match-bolt.txt
expect_text out 'Simplest: match-acme:1,match-bolt:2,match-acme:1'
expect_text out 'match-acme | [deadlocked]'
expect_text out 'Schedules: 20 in all, 8 tried, 12 impossible, 0 untried.'

# Two amendments take turns by their lock, so either may win, and neither is an anomaly.
steps other 'limits ACME' 1 2 yes
explore 0 limits.txt other
expect_text out 'Serial outcome 2'
expect_text out 'Schedules: 70 in all, 8 tried, 62 impossible, 0 untried.'
expect_text out 'Every outcome matches a serial run.'

explore 0 --budget 2 halt.txt limits.txt
expect_text out 'Schedules: 35 in all, 2 tried, 0 impossible, 33 untried.'
expect_text out 'Every outcome so far matches a serial run.'
