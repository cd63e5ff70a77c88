#!/bin/sh
# A console may leave its prompt before its turn comes.
set -eu
. "$(dirname "$0")/helpers"

# Bob's question times out during ann's step, and his own waits for his next prompt.
work=': > go; until test -e left; do sleep 0.01; done'
question="printf 'Sure?> '; until test -e go; do read -t 0.1; done; echo Too late; : > left; sleep 2"
steps ann "$work"
steps bob "$question" 'echo bob >> state'
replay 0 bob:1,ann:1,bob:1 ann bob
expect_output <<END
bob | sh> $question
ann | sh> $work
bob | Sure?> Too late
bob | sh> echo bob >> state
Final state:
  bob
END

# Bob's question times out while ann works, and his console then waits for her lock.
steps ann 'flock 9' 'sleep 1' 'echo ann >> state'
steps bob \
  'printf "Sure?> "; read -t 0.3 a || { flock 9; read -t 0 && echo "typed while blocked" >> state; }' \
  'echo bob >> state'
replay 2 ann:1,bob:1,ann:1,bob:1 ann bob
expect_text err "console 2 left its prompt by itself, and didn't come back to one"
test ! -s out

# Ann has the lock. During her second step, bob's console leaves its question for the work in $2.
# The options follow.
play_leaving() {
  wanted=$1
  steps ann 'flock 9' ': > go; until test -e left; do sleep 0.01; done' :
  steps bob "printf 'Sure?> '; until test -e go; do read -t 0.05; done; $2" 'echo ran >> state'
  echo "leaving for: $2"
  shift 2
  replay "$wanted" --patience 3s "$@" ann:1,bob:1,ann:1,bob:1 ann bob
}

# Checks that the run goes the same way whether or not the prompts are named.
play_both_ways() {
  play_leaving "$1" "$2" --prompt '> '
  cat out err > named
  play_leaving "$1" "$2"
  cat out err | diff named -
}

expect_no_step() {
  play_both_ways 2 "$1"
  expect_text err "console 2 left its prompt by itself, and didn't come back to one"
}

# However it's blocked, it gets no step, even if it prompts or listens meanwhile.
for wait in 'flock 9' 'printf "Wait> "; flock 9' 'sleep 0.2; flock 9' 'flock 9 & read' \
  'until flock -n 9; do sleep 0.05; done'; do
  expect_no_step ": > left; $wait"
done

# However it spends its time away, its step waits for another prompt. Listening isn't enough.
for away in 'sleep 1.5' 'x=$(sleep 1.5)' 'timeout 1.5 sh -c "while :; do :; done"'; do
  play_both_ways 0 "echo Too late; : > left; $away; read -t 0 && echo early >> state"
  expect_state ran
  expect_text out 'bob | Sure?> Too late'
  expect_text out 'bob | sh> echo ran >> state'
done

expect_no_step 'echo Too late; : > left; sleep 1.5; read'

# One that's still waiting for its terminal gets its step, whatever it has printed, and whatever
# else it has going on that doesn't block it.
for notice in 'echo ACME was halted' 'printf ...' 'seq 20000' 'echo Saving; sleep 600 & :' \
  'echo Saving; flock 8; flock lock8 true & :'; do
  play_leaving 0 ": > left; $notice; read -r step; flock -u 8; eval \"\$step\""
  expect_state ran
done

# Its notice is shown once, with the step's answer.
steps ann 'tty > terminal' 'rm terminal; echo ann >> state'
steps bob 'test -e terminal && echo "ACME was halted" > $(cat terminal)'
replay 0 ann:1,bob:1,ann:1 ann bob
expect_output <<'END'
ann | sh> tty > terminal
bob | sh> test -e terminal && echo "ACME was halted" > $(cat terminal)
ann | sh> rm terminal; echo ann >> state
ann | ACME was halted
Final state:
  ann
END

explore 0 ann bob
expect_output <<'END'
Serial outcome 1, from 3 schedules. Simplest: ann:2,bob:1
  ann

Schedules: 3 in all, 3 tried, 0 impossible, 0 untried.
Every outcome matches a serial run.
END

export CONSOLE_PROMPT='desk> '

# Bob's console gives up on a named prompt during ann's step, and then does something else.
leave_named_prompt() {
  steps ann ': > go; until test -e left; do sleep 0.01; done'
  steps bob "printf 'Sure? '; until test -e go; do read -t 0.1; done; $2" 'echo ran >> state'
  replay "$1" --patience 3s --prompt 'desk> ' --prompt 'Sure? ' bob:1,ann:1 ann bob
}

# His next step waits until it's at a prompt again, whether or not it said that it had left.
leave_named_prompt 0 'echo Too late; : > left; read -t 0.5 && echo early >> state'
expect_state ran
expect_text out 'bob | Sure? Too late'
expect_text out 'bob | desk> echo ran >> state'
leave_named_prompt 0 ': > left; sleep 0.5; read -t 0 && echo early >> state'
expect_state ran

# It may end instead, or never come back.
leave_named_prompt 0 ': > left; exit 3'
expect_text out 'bob | [exited with code 3 and 1 step left]'
leave_named_prompt 2 "echo Too late; : > left; read && echo early > $PWD/heard"
expect_text err "console 2 left its prompt by itself, and didn't come back to one"
test ! -e heard
unset CONSOLE_PROMPT

# A console whose timers keep waking it is still at its prompt, even if they print.
use_python_exchange
steps ann 'open("go", "w"); time.sleep(0.3)'
for seconds in 0.005 0.1; do
  wait="select([0], [], [], $seconds)[0] or os.path.exists('go') and print('tick')"
  steps bob "say('name> '); any($wait for _ in range(9999)); log(input())" bob
  replay 0 bob:1,ann:1,bob:1 ann bob
  expect_no_remarks
  expect_state bob
done
