#!/bin/sh
# Which locks block a silent session, and what wakes it. One that hangs is always found out.
set -eu
. "$(dirname "$0")/helpers"
make_python_exchange

hang='time.sleep(600)'
blocked='bob blocked by ann,bob woken'
silent='bob gave no prompt in time'
expect_story() { expect_remarks "$1" --patience 2s ann:1,bob:1,cy:1 ann bob cy; }
steps cy pass

# Its own locks don't count, and nor do those on files that it doesn't have open.
steps ann 'flock(book, LOCK_EX)' pass
steps bob "book.close(); flock(ledger, LOCK_EX); $hang"
expect_story "$silent"

# It's woken by any change in the locks, even if their holders are the same.
steps bob "$hang"
for change in 'lockf(book, LOCK_EX, 2)' 'lockf(book, LOCK_UN, 1)' 'flock(ledger, LOCK_SH)'; do
  steps ann 'lockf(book, LOCK_SH, 2)' "$change" pass
  expect_story "$blocked,$blocked,$silent"
done

# A lock is the same if it's taken again, or through more descriptors and processes.
steps ann 'flock(book, LOCK_EX)' 'os.dup(book.fileno()); os.fork() or time.sleep(600)' \
  'flock(book, LOCK_UN); os.dup2(book.fileno(), 9); os.system("flock 9")' \
  'other = open("other", "w"); flock(other, LOCK_EX)' pass
expect_story "$blocked,$silent"

# Every holder is named, including one who comes later.
steps ann 'flock(book, LOCK_SH)' pass
steps cy 'fcntl(ledger, 37, struct.pack("hhqqq", F_RDLCK, 0, 3, 1, 0))  # F_OFD_SETLK' pass
expect_story "$blocked,bob blocked by ann and cy,bob woken,$blocked,$silent"
