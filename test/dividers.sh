#!/bin/sh
# Scripts of several commands, on real terminals.
set -eu
. "$(dirname "$0")/helpers"

replay() { expect_exit 0 "$PROGRAM" replay --exchange ./shell-exchange "$@"; }

# A divider is neither typed nor counted, but without the option it's a step like any other.
steps ann '#' 'echo 1 >> state' '#' '#' '' 'echo 2 >> state' '#'
replay --divider '#' ann:3 ann
expect_output <<'END'
ann | sh> echo 1 >> state
ann | sh>
ann | sh> echo 2 >> state
Final state:
  1
  2
END

expect_exit 2 "$PROGRAM" replay --divider '#' ann:4 ann
expect_text err "ann doesn't have that many steps"
replay ann:7 ann
test "$(grep -c 'sh> #' out)" = 4
