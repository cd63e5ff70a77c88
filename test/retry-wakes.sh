#!/bin/sh
# Which locks block a silent session, and what wakes it. One that hangs is always found out.
set -eu
. "$(dirname "$0")/helpers"
use_python_exchange

hang='time.sleep(600)'
blocked='bob blocked by ann'
woken='bob woken'
silent='bob gave no prompt in time'
steps cy pass

# Its own locks don't count, and nor do those on files that it doesn't have open.
steps ann 'flock(book, LOCK_EX)' pass
steps bob "book.close(); flock(ledger, LOCK_EX); $hang"
replay 0 --patience 2s ann:1,bob:1,cy:1 ann bob cy
expect_remarks "$silent"

# It's woken by any change in the locks, even if their holders are the same.
steps bob "$hang"
for change in 'lockf(book, LOCK_EX, 2)' 'lockf(book, LOCK_UN, 1)' 'flock(ledger, LOCK_SH)'; do
  steps ann 'lockf(book, LOCK_SH, 2)' "$change" pass
  replay 0 --patience 2s ann:1,bob:1,cy:1 ann bob cy
  expect_remarks "$blocked" "$woken" "$blocked" "$woken" "$silent"
done

# A lock is the same if it's taken again, or through more descriptors and processes.
steps ann 'flock(book, LOCK_EX)' 'os.dup(book.fileno()); os.fork() or time.sleep(600)' \
  'flock(book, LOCK_UN); os.dup2(book.fileno(), 9); os.system("flock 9")' \
  'other = open("other", "w"); flock(other, LOCK_EX)' pass
replay 0 --patience 2s ann:1,bob:1,cy:1 ann bob cy
expect_remarks "$blocked" "$woken" "$silent"

# Every holder is named, including one who comes later.
steps ann 'flock(book, LOCK_SH)' pass
steps cy 'fcntl(ledger, 37, struct.pack("hhqqq", F_RDLCK, 0, 3, 1, 0))  # F_OFD_SETLK' pass
replay 0 --patience 2s ann:1,bob:1,cy:1 ann bob cy
expect_remarks "$blocked" "$woken" 'bob blocked by ann and cy' "$woken" "$blocked" "$woken" "$silent"

# Each of bob's tries takes the ledger and gives it back, as SQLite does with its shared lock. He
# isn't held with it, whenever in a try his patience runs out, so ann can have it.
steps ann 'flock(book, LOCK_EX)' 'flock(ledger, LOCK_EX)'
steps cy pass
cat > tries.py <<'END'
while True:
    flock(ledger, LOCK_EX)
    until = time.monotonic() + 0.06
    while time.monotonic() < until: pass
    try:
        flock(book, LOCK_EX | LOCK_NB)
        break
    except BlockingIOError:
        flock(ledger, LOCK_UN)
        time.sleep(0.04)
END
for delay in 0 0.033 0.066; do
  steps bob "time.sleep($delay); exec(open('$PWD/tries.py').read())"
  replay 0 --patience 2s ann:1,bob:1,cy:1 ann bob cy
  expect_remarks "$blocked" "$woken"
done
