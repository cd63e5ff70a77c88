#!/bin/sh
# When `show` fails after a schedule, the message gives that schedule, and `replay` tells its story.
set -eu
. "$(dirname "$0")/helpers"

# This `show` runs $FAULT on a state with a repeated line.
sed 's/show) /&test -z "$(sort state | uniq -d)" || eval "$FAULT"; /' shell-exchange > strict-exchange
chmod +x strict-exchange

expect_stop() {
  command=$1
  shift
  expect_exit 2 "$PROGRAM" "$command" --exchange ./strict-exchange --patience 2s "$@"
}

export FAULT='echo corrupt >&2; exit 1'
steps ann 'n=$(wc -l < state)' 'echo $n >> state'
steps bob 'n=$(wc -l < state); echo $n >> state'
expect_stop explore ann bob
expect_text err ann:1,bob:1,ann:1
expect_text err 'show failed with code 1: corrupt'
expect_output <<'END'
Serial outcome 1, from 2 schedules. Simplest: ann:2,bob:1
  0
  1

Schedules: 3 in all, 2 tried, 0 impossible, 1 untried.
Every outcome so far matches a serial run.
END

mv err message
expect_stop replay ann:1,bob:1,ann:1 ann bob
diff message err
expect_output <<'END'
ann | sh> n=$(wc -l < state)
bob | sh> n=$(wc -l < state); echo $n >> state
ann | sh> echo $n >> state
END
