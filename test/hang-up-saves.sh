#!/bin/sh
# A console may save its work as it's hung up. That's part of the outcome, so it has to repeat.
set -eu
. "$(dirname "$0")/helpers"

# A console that's hung up has time to save its work, before anyone else goes on.
steps ann "trap '' HUP; trap 'sleep 0.3; echo saved >> state' EXIT"
steps bob 'echo bob >> state'
replay 0 --patience 3s ann:1 ann bob
expect_state saved bob

# Unlike a setup's, an operator's exit code no longer counts by then, and nor does a crash.
for leave in 'exit 5' 'kill -SEGV $$'; do
  steps ann "trap '' HUP; trap '$leave' EXIT"
  replay 0 ann:1 ann
  expect_no_remarks
done

# This console writes when its input ends, unless SIGHUP has killed it by then.
use_edited_exchange 's/done ;;/done; echo bye >> state ;;/'
steps ann : : : :
explore 0 ann ann
refuse_text out 'Serial outcome 2'

# This one saves its work, but was started by a script that SIGHUP kills.
use_wrapped_exchange
steps ann "trap '' HUP; trap 'sleep 0.05; echo saved >> state' EXIT"
replay 0 ann:1 ann
expect_state saved

# Ann's console needs bob's lock to save her work, and waits for it like any other.
use_shell_exchange
steps ann "trap '' HUP; trap 'flock 9; echo saved >> state' EXIT"
steps bob 'flock 9' 'flock -u 9'
explore 0 ann bob
refuse_text out 'Serial outcome 2'
expect_text out 'ann was blocked by bob in 1 schedule.'

# Whatever bob does, it goes the same way after his last step as it does in that step.
use_python_exchange
steps ann 'flock(book, LOCK_EX)' 'flock(ledger, LOCK_EX); log("ann")'
steps cy 'flock(ledger, LOCK_EX)' 'log("cy")'
for locks in book 'book, ledger' 'ledger, book'; do
  work="[flock(file, LOCK_EX) for file in [$locks]]; log('bob')"
  for schedule in ann:1,bob:1 ann:1,cy:1,bob:1 ann:1,bob:1,cy:1; do
    steps bob "$work"
    replay 0 $schedule ann bob cy
    without_steps > in-step
    steps bob "ignore_hang_up(); farewell = \"$work\""
    replay 0 $schedule ann bob cy
    without_steps > after-step
    diff in-step after-step
  done
done

# A console that has given up its terminal gets no signal, and ends with its input.
steps ann 'ignore_hang_up(); import termios; ioctl(0, termios.TIOCNOTTY); farewell = "log(1)"'
replay 0 ann:1 ann
expect_no_remarks
expect_state 1

# It makes no difference which of a console's threads or processes does the work.
for SHAPE in $shapes; do
  export SHAPE
  echo "shape: $SHAPE"

  # A wait is the same if it comes after the session is hung up.
  for lock in flock lockf; do
    steps ann "$lock(book, LOCK_EX)" 'log("ann")'
    steps bob "ignore_hang_up(); farewell = '$lock(book, LOCK_EX); log(\"bob\")'"
    replay 0 ann:1,bob:1 ann bob
    expect_remarks 'bob blocked by ann' 'bob woken'
    expect_state ann bob
  done

  # SIGHUP comes before the end of the input, though not to a daemon, which has left the terminal.
  steps ann "state = os.open('state', os.O_WRONLY | os.O_APPEND); farewell = 'os.write(state, b\"late\")'"
  replay 0 ann:1 ann ann ann
  expect_no_remarks
  if [ $SHAPE = daemon ]; then expect_state latelatelate; else expect_state; fi

  # A console that survives it can finish before anyone else goes on.
  steps ann "ignore_hang_up(); farewell = 'time.sleep(0.1); log(\"saved\")'"
  steps bob 'log("bob")'
  replay 0 ann:1 ann bob
  expect_no_remarks
  expect_state saved bob
done
