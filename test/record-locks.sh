#!/bin/sh
# A wait for an fcntl lock is noticed too, even in a console's second thread.
set -eu
. "$(dirname "$0")/helpers"
python=$(python3 -c 'import sys; print(sys.executable)') || {
  echo "it needs python3" > "$SKIP_FILE"
  exit 0
}

cat > python-exchange <<END
#!$python
import fcntl, sys, threading
if sys.argv[1] == "console":
    book = open(sys.argv[2] + "/book", "w")
    while True:
        if input("py> ") == "lock":
            locker = threading.Thread(target=fcntl.lockf, args=(book, fcntl.LOCK_EX))
            locker.start()
            locker.join()
END
chmod +x python-exchange

steps ann lock wait
expect_exit 0 "$PROGRAM" replay --exchange ./python-exchange ann:1,ann-2:1 ann ann
expect_text out 'ann-2 | [blocked by ann]'
expect_text out 'ann-2 | py> wait'
