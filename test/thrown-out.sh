#!/bin/sh
# A console may end before its turn comes, and then never gets that step.
set -eu
. "$(dirname "$0")/helpers"

# Bob's step makes ann's console exit with code 0 while it waits for her last step.
steps ann 'echo $$ > pid; trap "exit 0" USR1' 'rm pid; echo confirmed'
steps bob 'test -e pid && kill -USR1 $(cat pid); sleep 0.2'
expect_exit 1 "$PROGRAM" explore --exchange ./shell-exchange ann bob
expect_output <<'END'
Serial outcome 1, from 2 schedules. Simplest: ann:2,bob:1

Anomaly 1, from 1 schedule. Simplest: ann:1,bob:1,ann:1
  ann | sh> echo $$ > pid; trap "exit 0" USR1
  bob | sh> test -e pid && kill -USR1 $(cat pid); sleep 0.2
  ann | [exited with code 0 and 1 step left]
  Final state:

Schedules: 3 in all, 3 tried, 0 impossible, 0 untried.
1 outcome differs from every serial run.
END
