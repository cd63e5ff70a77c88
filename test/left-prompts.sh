#!/bin/sh
# A console may leave its prompt before its turn comes.
set -eu
. "$(dirname "$0")/helpers"

# Bob's question times out while ann works, and his console then waits for her lock.
steps ann 'flock 9' 'sleep 1' 'echo ann >> state'
steps bob \
  'printf "Sure?> "; read -t 0.3 a || { flock 9; read -t 0 && echo "typed while blocked" >> state; }' \
  'echo bob >> state'
expect_exit 2 "$PROGRAM" replay --exchange ./shell-exchange ann:1,bob:1,ann:1,bob:1 ann bob
expect_text err "console 2 left its prompt by itself, and didn't come back to one"
test ! -s out
