#!/bin/sh
# A schedule tells the same story, whichever of a console's threads or processes does the work.
set -eu
. "$(dirname "$0")/helpers"
make_python_exchange

for SHAPE in plain thread last-thread child orphan daemon; do
  export SHAPE
  echo "shape: $SHAPE"

  for lock in flock lockf; do
    steps ann "$lock(book, LOCK_EX)" 'log("ann")'
    steps bob "$lock(book, LOCK_EX); log('bob')" pass
    expect_remarks 'bob blocked by ann,bob woken' ann:1,bob:1 ann bob
    expect_state ann bob
  done
done
