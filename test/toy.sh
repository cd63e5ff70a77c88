#!/bin/sh
# Tries the toy exchange by itself.
set -eu

"$PROGRAM" toy init x
"$PROGRAM" toy show x | grep -qx 'ACME trading 90..110'

# A console waits for a stock's lock, and goes on once that's free.
exec 9> x/ACME.lock
flock 9
printf 'limits ACME\n95\n120\nyes\n' | "$PROGRAM" toy console x > out 9>&- &
sleep 0.3
"$PROGRAM" toy show x | grep -qx 'ACME trading 90..110'
exec 9>&-
wait $!
"$PROGRAM" toy show x | grep -qx 'ACME trading 95..120'
