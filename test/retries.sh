#!/bin/sh
# A session whose patience runs out is blocked by those who have locks on the files that it has open.
set -eu
. "$(dirname "$0")/helpers"

retry='until flock -n 9; do sleep 0.05; done'

steps ann "$retry" 'echo x >> state'
cp ann bob
explore 0 --patience 1s ann bob
expect_output <<END
Serial outcome 1, from 4 schedules. Simplest: ann:2,bob:2
  x
  x

ann was blocked by bob in 1 schedule.
bob was blocked by ann in 1 schedule.
Schedules: 6 in all, 4 tried, 2 impossible, 0 untried.
Every outcome matches a serial run.
END

steps ann 'flock 9' true 'flock -u 9' 'echo ann >> state'
steps bob "$retry" 'echo bob >> state'
replay 0 --patience 1s ann:1,bob:1,ann:2,bob:1 ann bob
expect_output <<END
ann | sh> flock 9
bob | sh> $retry
bob | [blocked by ann]
ann | sh> true
ann | sh> flock -u 9
bob | [woken]
bob | sh> echo bob >> state
ann | sh> echo ann >> state
Final state:
  bob
  ann
END

# A console that hangs is found out once the lock has gone.
steps ann 'flock 9' 'echo ann >> state'
steps bob 'sleep 60' 'echo bob >> state'
replay 0 --patience 1s ann:1,bob:1 ann bob
expect_output <<END
ann | sh> flock 9
bob | sh> sleep 60
bob | [blocked by ann]
ann | sh> echo ann >> state
bob | [woken]
bob | [gave no prompt in time]
Final state:
  ann
END

# So a search never passes it, whether or not the holder is waiting for it, or it's in a serial run.
steps bob 'flock 8; flock -n 9 || sleep 60'
explore 1 --patience 1s ann bob
expect_text out 'bob | [gave no prompt in time]'
steps ann 'flock 9' 'flock 8'
explore 1 --patience 1s ann bob
expect_text out 'bob | [deadlocked]'
steps bob 'sleep 60'
explore 2 --patience 1s ann bob
expect_text err 'bob gave no prompt in time in the serial run'

# The rule isn't for what's left of a console that has exited, or has been hung up.
steps ann 'flock 9' :
steps bob "trap '' HUP; sleep 60 & exit 3"
steps cy "trap '' HUP; trap 'sleep 60' EXIT"
replay 0 --patience 1s ann:1,bob:1,cy:1 ann bob cy
expect_text out 'bob | [exited with code 3]'
refuse_text out blocked
