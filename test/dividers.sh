#!/bin/sh
# Scripts of several commands, on real terminals.
set -eu
. "$(dirname "$0")/helpers"

replay() { expect_exit 0 "$PROGRAM" replay --exchange ./shell-exchange "$@"; }

# A divider is neither typed nor counted, but without the option it's a step like any other.
steps ann '#' 'echo 1 >> state' '#' '#' '' 'echo 2 >> state' '#'
replay --divider '#' ann:3 ann
expect_output <<'END'
ann | sh> echo 1 >> state
ann | sh>
ann | sh> echo 2 >> state
Final state:
  1
  2
END

expect_exit 2 "$PROGRAM" replay --divider '#' ann:4 ann
expect_text err "ann doesn't have that many steps"
replay ann:7 ann
test "$(grep -c 'sh> #' out)" = 4

# A command is under way while its last step is blocked.
steps ann 'flock 9' 'flock -u 9' --- 'echo ann >> state'
steps bob 'flock 9; echo bob >> state' --- true
steps cy 'echo cy >> state'
replay --divider --- ann:1,bob:1,cy:1,ann:2,bob:1 ann bob cy
expect_output <<'END'
ann | sh> flock 9
bob | sh> flock 9; echo bob >> state
bob | [blocked by ann]
cy  | sh> echo cy >> state
ann | sh> flock -u 9
bob | [woken]
ann | sh> echo ann >> state
bob | sh> true
Overlap: ann 1 (flock 9) and bob 1 (flock 9; echo bob >> state)
Overlap: ann 1 (flock 9) and cy 1 (echo cy >> state)
Overlap: bob 1 (flock 9; echo bob >> state) and cy 1 (echo cy >> state)
Final state:
  cy
  bob
  ann
END

replay ann:1,bob:1,cy:1 ann bob cy
refuse_text out Overlap

# It's over once that step is answered, even if its session then has to wait on its way out.
steps bob "trap '' HUP; trap 'flock 9' EXIT"
replay --divider --- ann:1,bob:1,cy:1 ann bob cy
expect_text out 'bob | [blocked by ann]'
expect_text out 'Overlap: ann 1 (flock 9) and cy 1'
refuse_text out 'Overlap: bob'
