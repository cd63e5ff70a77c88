#!/bin/sh
# A console may end before its turn comes, and then never gets that step.
set -eu
. "$(dirname "$0")/helpers"

# Bob's step makes ann's console exit with code 0 while it waits for her last step.
steps ann 'echo $$ > pid; trap "exit 0" USR1' 'rm pid; echo confirmed'
steps bob 'test -e pid && kill -USR1 $(cat pid); sleep 0.2'
explore 1 ann bob
expect_output <<'END'
Serial outcome 1, from 2 schedules. Simplest: ann:2,bob:1

Anomaly 1, from 1 schedule. Simplest: ann:1,bob:1,ann:1
  ann | sh> echo $$ > pid; trap "exit 0" USR1
  bob | sh> test -e pid && kill -USR1 $(cat pid); sleep 0.2
  ann | [exited with code 0 and 1 step left]
  Final state:

Schedules: 3 in all, 3 tried, 0 impossible, 0 untried.
1 outcome differs from every serial run.
END

# To be thrown out between two commands is serial, but inside one it's an anomaly.
steps ann 'echo $$ > pid; trap "exit 0" USR1' --- 'echo one >> state' 'rm pid'
explore 1 --divider --- ann bob
expect_output <<'END'
Serial outcome 1, from 2 schedules. Simplest: ann:3,bob:1
  one

Serial outcome 2, from 1 schedule. Simplest: ann:1,bob:1,ann:1
  ann exited with code 0 and 2 steps left

Anomaly 1, from 1 schedule. Simplest: ann:2,bob:1,ann:1
  ann | sh> echo $$ > pid; trap "exit 0" USR1
  ann | sh> echo one >> state
  bob | sh> test -e pid && kill -USR1 $(cat pid); sleep 0.2
  ann | [exited with code 0 and 1 step left]
  Overlap: ann 2 (echo one >> state) and bob 1 (test -e pid && kill -USR1 $(cat pid); sleep 0.2)
  Final state:
    one

Schedules: 4 in all, 4 tried, 0 impossible, 0 untried.
1 outcome differs from every serial run.
END

# Bob's step makes ann's console run $1, when she has two steps to go. Checks all that's shown of
# her after her first step against the other arguments, whether or not the prompts are named.
throw_out() {
  steps ann "echo \$\$ > pid; trap '$1' USR1" 'echo one >> state' 'echo two >> state'
  steps bob 'flock 9; kill -USR1 $(cat pid)' 'echo bob >> state'
  shift
  for prompt in '' 'sh> '; do
    replay 0 --patience 2s ${prompt:+--prompt "$prompt"} ann:1,bob:1,ann:1,bob:1 ann bob
    refuse_text out 'echo one'
    expect_part "ann's lines" '2,$s/^ann | //p' "$@"
  done
}

left='[exited with code 0 and 2 steps left]'
throw_out 'exit 0' "$left"
throw_out 'exit 3' '[exited with code 3 and 2 steps left]'
throw_out 'kill -KILL $$' '[killed by signal 9]'
throw_out 'sleep 0.5; exit 0' "$left"
throw_out 'echo Thrown out; exit 0' 'sh> Thrown out' "$left"
throw_out 'printf Bye; exit 0' 'sh> Bye' "$left"

# What it leaves running doesn't get the step either, and may be blocked like any other.
throw_out 'trap "" HUP; head -n 1 <&1 >> state & exit 0' "$left"
expect_state bob
throw_out 'trap "" HUP; (sleep 0.2; flock 9; echo job >> state) & exit 0' \
  '[blocked by bob]' '[woken]' "$left"
expect_state bob job
