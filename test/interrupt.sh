#!/bin/sh
# A search that's stopped by a signal still reports, and leaves no process or folder behind.
set -eu
. "$(dirname "$0")/helpers"
mkdir scratch

# In the third trial bob is blocked and stopped, and ann is in the middle of a step.
steps ann 'flock 9' "test -s waiter && cat waiter > $PWD/stuck && sleep 600"
steps bob 'if ! flock -n 9; then sh -c "echo \$\$ > waiter; exec flock 9"; fi'

start_search() {
  rm -f stuck
  TMPDIR=$PWD/scratch "$PROGRAM" explore --exchange ./shell-exchange ann bob > out 2> err &
  search=$!
  timeout 20 sh -c 'until test -s stuck; do sleep 0.05; done'
}

start_search
kill -TERM $search
code=0
wait $search || code=$?
test $code = 143
expect_text out 'Schedules: 3 in all, 2 tried, 0 impossible, 1 untried.'
expect_text err 'interrupted'
test ! -e "/proc/$(cat stuck)"
test -z "$(ls -A scratch)"

# Even SIGKILL doesn't strand a stopped process.
start_search
kill -KILL $search
timeout 20 sh -c "while test -e /proc/$(cat stuck); do sleep 0.05; done"

# A signal during the third trial's setup is no failure of the setup.
rm stuck
mkdir setup-scratch
steps opening "echo >> $PWD/plays" \
  "test \$(wc -l < $PWD/plays) = 3 && echo \$\$ > $PWD/stuck && sleep 600"
TMPDIR=$PWD/setup-scratch "$PROGRAM" explore --exchange ./shell-exchange --setup opening ann bob \
  > out 2> err &
search=$!
timeout 20 sh -c 'until test -s stuck; do sleep 0.05; done'
kill -TERM $search
code=0
wait $search || code=$?
test $code = 143
expect_text out 'Schedules: 3 in all, 2 tried, 0 impossible, 1 untried.'
refuse_text err setup
test ! -e "/proc/$(cat stuck)"
test -z "$(ls -A setup-scratch)"
