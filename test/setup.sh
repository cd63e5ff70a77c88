#!/bin/sh
# A setup script prepares each trial, and is no part of it.
set -eu
. "$(dirname "$0")/helpers"

use_toy
steps opening 'limits ACME' 80 100 yes --- 'halt ACME' news yes
steps ann 'resume ACME' 'news out' yes
steps bob 'limits ACME' 95 120 yes
explore 1 --setup opening --divider --- ann bob
expect_output <<'END'
Serial outcome 1, from 2 schedules. Simplest: ann:3,bob:4
  ACME trading 95..120
  BOLT trading 40..60
  CRUX trading 200..250

Anomaly 1, from 33 schedules. Simplest: ann:1,bob:4,ann:2
  ann | exchange> resume ACME
  bob | exchange> limits ACME
  bob | Lower limit> 95
  bob | Upper limit> 120
  bob | Set the limits of ACME to 95..120? yes/no> yes
  bob | Done: ACME halted 95..120
  ann | Reason> news out
  ann | Mark ACME as trading (news out)? yes/no> yes
  ann | Done: ACME trading 80..100
  Overlap: ann 1 (resume ACME) and bob 1 (limits ACME)
  Final state:
    ACME trading 80..100
    BOLT trading 40..60
    CRUX trading 200..250

ann was blocked by bob in 19 schedules.
Schedules: 35 in all, 35 tried, 0 impossible, 0 untried.
1 outcome differs from every serial run.
END

steps opening 'halt BOLT' news yes quit
steps ann 'status BOLT'
replay 0 --setup opening ann:1 ann
expect_output <<'END'
ann | exchange> status BOLT
ann | BOLT halted 40..60
Final state:
  ACME trading 90..110
  BOLT halted 40..60
  CRUX trading 200..250
END

# Its lock is freed, its replies aren't compared, and it uses none of the budget.
use_shell_exchange
steps opening 'flock 9; echo $$' 'echo 10 > state'
steps ann 'flock 9; n=$(cat state)' 'echo $((n+1)) > state'
steps bob 'flock 9; n=$(cat state)' 'echo $((n*2)) > state'
explore 0 --setup opening --budget 2 --replies ann bob
expect_output <<'END'
Serial outcome 1, from 1 schedule. Simplest: ann:2,bob:2
  22

Serial outcome 2, from 1 schedule. Simplest: bob:2,ann:2
  21

Schedules: 6 in all, 2 tried, 0 impossible, 4 untried.
Every outcome so far matches a serial run.
END

# So one that changes nothing leaves the report as it was. It comes before an anomaly's second play
# too, which makes seven plays of these six schedules.
steps opening 'flock 9; echo $$' "echo >> $PWD/plays"
steps ann 'n=$(cat state)' 'echo $((n+1)) > state'
explore 1 --divider --- --replies ann ann
mv out without-setup
explore 1 --setup opening --divider --- --replies --budget 6 ann ann
expect_output < without-setup
test "$(wc -l < plays)" = 7

# It has the operators' prompts and divider, and takes no name.
steps ann 'echo one >> state' 'exit 7' 'echo two >> state'
steps bob 'echo bob >> state'
export CONSOLE_PROMPT='desk$ '
replay 0 --setup ann --prompt '$ ' --divider 'exit 7' ann:1,bob:1 ann bob
unset CONSOLE_PROMPT
expect_output <<'END'
ann | desk$ echo one >> state
bob | desk$ echo bob >> state
ann | desk$ echo two >> state
Final state:
  one
  two
  one
  bob
  two
END

# This console reads the state as it opens, by when the setup's slow save has to be over.
use_edited_exchange 's/exec 8>/seen=$(cat state); &/'
steps opening "trap '' HUP; trap 'sleep 0.3; /bin/echo saved >> state' EXIT"
steps ann 'echo "ann saw $seen" >> state'
replay 0 --setup opening ann:1 ann
expect_state saved 'ann saw saved'

# What it leaves running has gone by then too.
use_shell_exchange
steps opening "trap '' HUP; flock 9; sleep 600 & echo \$! > leftover"
steps ann 'test ! -e /proc/$(cat leftover) && flock -n 9 && echo alone > state'
replay 0 --setup opening --patience 2s ann:1 ann
expect_state alone

# Checks the message for a setup that fails, whose steps follow it.
expect_failure() {
  message=$1
  shift
  steps opening "$@"
  replay 2 --setup opening --patience 2s ann:1 ann
  expect_text err "keystrokes: the setup failed: $message"
  test ! -s out
  test ! -e typed
}

steps ann "touch $PWD/typed"
expect_failure 'gave no prompt in time' 'sleep 60'
expect_failure 'killed by signal 9' 'kill -9 $$' :
expect_failure 'killed by signal 1' : 'kill -HUP $$'
expect_failure 'exited with code 0 and 1 step left' exit :
expect_failure 'exited with code 3' : 'exit 3'
expect_failure 'exited with code 5' "trap '' HUP; trap 'exit 5' EXIT"
expect_failure 'exited with code 6' "trap '' HUP; trap 'sleep 0.1; exit 6' EXIT"

# One that doesn't end in time has left half of its save.
expect_failure "didn't end in time" \
  "trap '' HUP; trap 'echo one >> state; sleep 60; /bin/echo two >> state' EXIT"

replay 2 --setup opening --patience 2s --prompt 'desk$ ' ann:1 ann
expect_text err "the setup failed: console 1 didn't open at a prompt. It printed: sh>"

use_toy
steps opening quit 'halt ACME' news yes
explore 2 --setup opening ann bob
expect_text err 'the setup failed: exited with code 0 and 3 steps left'
test ! -s out

# A setup that fails in the third trial, or leaves another state, keeps the first two in the report.
stop_third_trial() {
  rm plays
  steps opening "echo >> $PWD/plays" "if test \$(wc -l < $PWD/plays) = 3; then $1; fi"
  explore 2 --setup opening ann ann
  expect_text out 'Schedules: 6 in all, 2 tried, 0 impossible, 4 untried.'
}

use_shell_exchange
steps ann : :
stop_third_trial 'exit 4'
expect_text err 'the setup failed: exited with code 4'
stop_third_trial 'echo odd > state'
expect_text err "after the setup, the exchange wasn't in the same state as for the first trial"
