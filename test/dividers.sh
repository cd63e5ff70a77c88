#!/bin/sh
# Scripts of several commands, on real terminals.
set -eu
. "$(dirname "$0")/helpers"

# A divider is neither typed nor counted, but without the option it's a step like any other.
steps ann '#' 'echo 1 >> state' '#' '#' '' 'echo 2 >> state' '#'
replay 0 --divider '#' ann:3 ann
expect_output <<'END'
ann | sh> echo 1 >> state
ann | sh>
ann | sh> echo 2 >> state
Final state:
  1
  2
END

replay 2 --divider '#' ann:4 ann
expect_text err "ann doesn't have that many steps"
replay 0 ann:7 ann
test "$(grep -c 'sh> #' out)" = 4

# A command is under way while its last step is blocked.
steps ann 'flock 9' 'flock -u 9' --- 'echo ann >> state'
steps bob 'flock 9; echo bob >> state' --- true
steps cy 'echo cy >> state'
replay 0 --divider --- ann:1,bob:1,cy:1,ann:2,bob:1 ann bob cy
expect_output <<'END'
ann | sh> flock 9
bob | sh> flock 9; echo bob >> state
bob | [blocked by ann]
cy  | sh> echo cy >> state
ann | sh> flock -u 9
bob | [woken]
ann | sh> echo ann >> state
bob | sh> true
Overlap: ann 1 (flock 9) and bob 1 (flock 9; echo bob >> state)
Overlap: ann 1 (flock 9) and cy 1 (echo cy >> state)
Overlap: bob 1 (flock 9; echo bob >> state) and cy 1 (echo cy >> state)
Final state:
  cy
  bob
  ann
END

replay 0 ann:1,bob:1,cy:1 ann bob cy
refuse_text out Overlap

# It's over once that step is answered, even if its session then has to wait on its way out.
steps bob "trap '' HUP; trap 'flock 9' EXIT"
replay 0 --divider --- ann:1,bob:1,cy:1 ann bob cy
expect_text out 'bob | [blocked by ann]'
expect_text out 'Overlap: ann 1 (flock 9) and cy 1'
refuse_text out 'Overlap: bob'

# A turn between two commands is a serial run.
use_toy
steps ann 'limits ACME' 95 120 yes --- 'limits ACME' 80 130 yes
steps bob 'match BOLT' ACME yes
explore 0 --divider --- ann bob
expect_output <<'END'
Serial outcome 1, from 30 schedules. Simplest: ann:8,bob:3
  ACME trading 80..130
  BOLT trading 80..130
  CRUX trading 200..250

Serial outcome 2, from 2 schedules. Simplest: bob:3,ann:8
  ACME trading 80..130
  BOLT trading 90..110
  CRUX trading 200..250

Serial outcome 3, from 28 schedules. Simplest: ann:4,bob:3,ann:4
  ACME trading 80..130
  BOLT trading 95..120
  CRUX trading 200..250

ann was blocked by bob in 15 schedules.
bob was blocked by ann in 39 schedules.
Schedules: 165 in all, 60 tried, 105 impossible, 0 untried.
Every outcome matches a serial run.
END

# The least budget is spent on the serial runs alone. Here blank lines are the dividers.
steps ann '' 'limits ACME' 95 120 yes '' '' 'limits BOLT' 45 65 yes ''
steps bob 'limits ACME' 85 100 yes '' 'limits BOLT' 35 55 yes
explore 0 --divider '' --budget 6 ann bob
expect_output <<'END'
Serial outcome 1, from 2 schedules. Simplest: ann:8,bob:8
  ACME trading 85..100
  BOLT trading 35..55
  CRUX trading 200..250

Serial outcome 2, from 2 schedules. Simplest: bob:8,ann:8
  ACME trading 95..120
  BOLT trading 45..65
  CRUX trading 200..250

Serial outcome 3, from 1 schedule. Simplest: ann:4,bob:8,ann:4
  ACME trading 85..100
  BOLT trading 45..65
  CRUX trading 200..250

Serial outcome 4, from 1 schedule. Simplest: bob:4,ann:8,bob:4
  ACME trading 95..120
  BOLT trading 35..55
  CRUX trading 200..250

Schedules: 12,870 in all, 6 tried, 0 impossible, 12,864 untried.
Every outcome so far matches a serial run.
END

# What the operators are told in such a run is no anomaly either.
use_shell_exchange
steps ann 'echo 1 > state' --- 'echo 2 > state'
steps bob 'cat state'
explore 0 --replies --divider --- ann bob
expect_text out 'Serial outcome 3, from 1 schedule. Simplest: ann:1,bob:1,ann:1'
steps ann 'echo 1 > state' 'echo 2 > state'
explore 1 --replies --divider --- ann bob

# A lock that's kept across a divider stops the search.
steps ann 'flock 9' --- 'echo ann >> state'
steps bob 'flock 9; echo bob >> state'
explore 2 --divider --- ann bob
expect_text err 'bob was blocked in the serial run ann:1,bob:1,ann:1'
expect_output <<'END'
Serial outcome 1, from 1 schedule. Simplest: ann:2,bob:1
  ann
  bob

Serial outcome 2, from 1 schedule. Simplest: bob:1,ann:2
  bob
  ann

Schedules: 3 in all, 2 tried, 0 impossible, 1 untried.
Every outcome so far matches a serial run.
END

# An anomaly names the commands that raced.
use_toy
steps ann 'match BOLT' ACME yes
steps bob 'status CRUX' --- 'match ACME' BOLT yes
explore 1 --divider --- ann bob
expect_output <<'END'
Serial outcome 1, from 7 schedules. Simplest: ann:3,bob:4
  ACME trading 90..110
  BOLT trading 90..110
  CRUX trading 200..250

Serial outcome 2, from 2 schedules. Simplest: bob:4,ann:3
  ACME trading 40..60
  BOLT trading 40..60
  CRUX trading 200..250

Anomaly 1, from 6 schedules. Simplest: bob:2,ann:2,bob:1
  bob | exchange> status CRUX
  bob | CRUX trading 200..250
  bob | exchange> match ACME
  ann | exchange> match BOLT
  ann | Take the limits of> ACME
  ann | [blocked by bob]
  bob | Take the limits of> BOLT
  bob | [blocked by ann]
  ann | [deadlocked]
  bob | [deadlocked]
  Overlap: bob 2 (match ACME) and ann 1 (match BOLT)
  Final state:
    ACME trading 90..110
    BOLT trading 40..60
    CRUX trading 200..250

ann was blocked by bob in 7 schedules.
bob was blocked by ann in 9 schedules.
Schedules: 35 in all, 15 tried, 20 impossible, 0 untried.
1 outcome differs from every serial run.
END

# The schedule with the fewest overlaps is shown, though ann:1,bob:3,ann:1 has fewer turns.
steps ann 'n=$(cat state)' 'echo $((n+1)) > state'
steps bob true '#' 'echo 5 > state' '#' true
use_edited_exchange 's/: > state/echo 0 > state/'
explore 1 --divider '#' ann bob
expect_output <<'END'
Serial outcome 1, from 3 schedules. Simplest: ann:2,bob:3
  5

Serial outcome 2, from 3 schedules. Simplest: bob:3,ann:2
  6

Anomaly 1, from 4 schedules. Simplest: bob:1,ann:1,bob:1,ann:1,bob:1
  bob | sh> true
  ann | sh> n=$(cat state)
  bob | sh> echo 5 > state
  ann | sh> echo $((n+1)) > state
  bob | sh> true
  Overlap: ann 1 (n=$(cat state)) and bob 2 (echo 5 > state)
  Final state:
    1

Schedules: 10 in all, 10 tried, 0 impossible, 0 untried.
1 outcome differs from every serial run.
END

# The README's example.
use_toy
replay 0 --divider --- ann:1,bob:5,ann:3,bob:3 "$examples/ann.txt" "$examples/bob.txt"
test "$(grep Overlap out)" = 'Overlap: bob 2 (limits ACME) and ann 2 (halt ACME)'
expect_state 'ACME halted 90..110' 'BOLT trading 45..65' 'CRUX trading 200..250'
