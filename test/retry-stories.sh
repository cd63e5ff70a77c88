#!/bin/sh
# A wait that sleeps and tries again tells the same story as one in the kernel.
set -eu
. "$(dirname "$0")/helpers"
use_python_exchange

# In these scripts, `take(FILE)` waits for a lock. The argument says how.
play_with() {
  mkdir -p team
  for name in ann bob cy; do sed "s/take(\([a-z]*\))/$1/g" $name > team/$name; done
  replay 0 --patience 2s "$schedule" team/*
}

expect_same_story() {
  schedule=$2
  play_with "$1(\\1, LOCK_EX)"
  without_steps > in-kernel
  play_with "retry($1, \\1)"
  without_steps > retried
  expect_text in-kernel '[blocked by'
  diff in-kernel retried
}

for name in ann bob cy; do steps $name 'take(book)' "log('$name')"; done
expect_same_story flock ann:1,cy:1,bob:1

for SHAPE in $shapes; do
  export SHAPE
  expect_same_story lockf ann:1,bob:1
done

# The waiter stands still until the step that frees it has ended.
steps ann 'take(book)' 'flock(book, LOCK_UN); time.sleep(0.2); log("ann")' pass
expect_same_story flock ann:1,bob:1

# It can be part of a deadlock, however the other session waits.
steps bob 'take(ledger)' 'take(book); log("bob")'
for wait in 'take(ledger)' 'flock(ledger, LOCK_EX)'; do
  steps ann 'take(book)' "$wait; log('ann')"
  steps cy 'log("cy")'
  expect_same_story flock ann:1,bob:2
  expect_text retried '[deadlocked]'
done
