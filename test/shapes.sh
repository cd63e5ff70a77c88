#!/bin/sh
# A session is blocked in the same way, whichever of a console's threads or processes does the work.
set -eu
. "$(dirname "$0")/helpers"
use_python_exchange

for SHAPE in $shapes; do
  export SHAPE
  echo "shape: $SHAPE"

  for lock in flock lockf; do
    steps ann "$lock(book, LOCK_EX)" 'log("ann")'
    steps bob "$lock(book, LOCK_EX); log('bob')" pass
    replay 0 ann:1,bob:1 ann bob
    expect_remarks 'bob blocked by ann' 'bob woken'
    expect_state ann bob
  done

  # Whatever else a blocked session has started stands still too.
  steps ann 'flock(book, LOCK_EX); os.mkfifo("bell"); bell = os.open("bell", os.O_RDWR)' \
    'os.write(bell, b"!"); time.sleep(0.1); log("ann")'
  steps bob 'os.system("(head -c 1 bell; echo bob >> state) & flock book true; wait")'
  replay 0 ann:1,bob:1 ann bob
  expect_remarks 'bob blocked by ann' 'bob woken'
  expect_state ann bob

  # It does nothing as it's killed, either.
  wait_for='os.system("trap : HUP; flock %s true; echo late >> state" % '
  steps ann 'flock(book, LOCK_EX)' "$wait_for 'ledger')"
  steps bob 'flock(ledger, LOCK_EX)' "$wait_for 'book')"
  replay 0 ann:1,bob:2 ann bob
  expect_remarks 'bob blocked by ann' 'ann blocked by bob' 'bob deadlocked' 'ann deadlocked'
  expect_state
done
