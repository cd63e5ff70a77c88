#!/bin/sh
# A wait for an fcntl lock is noticed too, and is put down to just those who are in its way.
set -eu
. "$(dirname "$0")/helpers"
use_python_exchange

# The wait is in a console's second thread.
steps ann 't = threading.Thread(target=lockf, args=(book, LOCK_EX)); t.start(); t.join()' pass
replay 0 ann:1,ann-2:1 ann ann
expect_remarks 'ann-2 blocked by ann' 'ann-2 woken'
expect_text out 'ann-2 | py> pass'

# Only a has the byte that c wants, and c sleeps on while either takes others.
steps a 'lockf(book, LOCK_EX, 1, 3)' 'lockf(book, LOCK_EX, 1, 2); os.dup(book.fileno())' pass
steps b 'lockf(book, LOCK_EX, 1, 4)' 'lockf(book, LOCK_EX, 1, 8)' pass
for lock in 'lockf(book, LOCK_EX, 1, 3)' 'book.seek(2); lockf(book, LOCK_EX, 1, 1, os.SEEK_CUR)' \
  'fcntl(book, 38, struct.pack("hhqqq", F_WRLCK, 0, 3, 1, 0))  # F_OFD_SETLKW'; do
  steps c "$lock"
  replay 0 a:1,b:1,c:1,b:1,a:2 a b c
  expect_remarks 'c blocked by a' 'c woken'
done

# A reader isn't in a reader's way, though it's in a writer's.
steps a 'lockf(book, LOCK_SH, 1, 3)' pass
steps c 'lockf(book, LOCK_SH)'
replay 0 a:1,b:1,c:1,a:1 a b c
expect_remarks 'c blocked by b' 'c woken'
steps c 'lockf(book, LOCK_EX)'
replay 0 a:1,b:1,c:1,a:1 a b c
expect_remarks 'c blocked by a and b' 'c woken' 'c blocked by b' 'c woken'

# To give up a part of a lock, or to share it, frees a waiter at once.
steps c 'lockf(book, LOCK_SH, 1, 3)' pass
for release in 'lockf(book, LOCK_UN, 1, 3)' 'lockf(book, LOCK_SH)'; do
  steps a 'lockf(book, LOCK_EX)' "$release" pass
  replay 0 a:1,c:1,a:1,c:1 a c
  expect_remarks 'c blocked by a' 'c woken'
done
