#!/bin/sh
# A schedule tells the same story, whichever of a console's threads or processes does the work.
set -eu
. "$(dirname "$0")/helpers"
use_python_exchange

for SHAPE in plain thread last-thread child job orphan daemon; do
  export SHAPE
  echo "shape: $SHAPE"

  for lock in flock lockf; do
    steps ann "$lock(book, LOCK_EX)" 'log("ann")'
    steps bob "$lock(book, LOCK_EX); log('bob')" pass
    replay 0 ann:1,bob:1 ann bob
    expect_remarks 'bob blocked by ann' 'bob woken'
    expect_state ann bob

    # A wait is the same if it comes after the session is hung up.
    steps bob "ignore_hang_up(); farewell = '$lock(book, LOCK_EX); log(\"bob\")'"
    replay 0 ann:1,bob:1 ann bob
    expect_remarks 'bob blocked by ann' 'bob woken'
    expect_state ann bob
  done

  # Whatever else a blocked session has started stands still too.
  steps ann 'flock(book, LOCK_EX); os.mkfifo("bell"); bell = os.open("bell", os.O_RDWR)' \
    'os.write(bell, b"!"); time.sleep(0.1); log("ann")'
  steps bob 'os.system("(head -c 1 bell; echo bob >> state) & flock book true; wait")'
  replay 0 ann:1,bob:1 ann bob
  expect_remarks 'bob blocked by ann' 'bob woken'
  expect_state ann bob

  # It does nothing as it's killed, either.
  wait_for='os.system("trap : HUP; flock %s true; echo late >> state" % '
  steps ann 'flock(book, LOCK_EX)' "$wait_for 'ledger')"
  steps bob 'flock(ledger, LOCK_EX)' "$wait_for 'book')"
  replay 0 ann:1,bob:2 ann bob
  expect_remarks 'bob blocked by ann' 'ann blocked by bob' 'bob deadlocked' 'ann deadlocked'
  expect_state

  # SIGHUP comes before the end of the input, though not to a daemon, which has left the terminal.
  steps ann "state = os.open('state', os.O_WRONLY | os.O_APPEND); farewell = 'os.write(state, b\"late\")'"
  replay 0 ann:1 ann ann ann
  expect_no_remarks
  if [ $SHAPE = daemon ]; then expect_state latelatelate; else expect_state; fi

  # A console that survives it can finish before anyone else goes on.
  steps ann "ignore_hang_up(); farewell = 'time.sleep(0.1); log(\"saved\")'"
  steps bob 'log("bob")'
  replay 0 ann:1 ann bob
  expect_no_remarks
  expect_state saved bob
done
