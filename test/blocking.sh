#!/bin/sh
# A session that waits for another's flock is blocked, and stands still until that changes hands.
set -eu
. "$(dirname "$0")/helpers"

# A blocked session has no input waiting when it wakes, and can't be given a step.
steps ann 'flock 9' 'echo ann >> state'
steps bob 'flock 9; read -t 0 && echo early >> state' 'echo bob >> state'
replay 0 ann:1,bob:1 ann bob
expect_text out 'bob | [blocked by ann]'
test "$(tail -n 3 out | tr -d ' \n')" = Finalstate:annbob
replay 2 ann:1,bob:2 ann bob
expect_text err "bob can't take step 3: that session is blocked or has ended"
test ! -s out

# Printing a prompt doesn't hide a wait.
steps bob 'printf "ok> "; flock 9' ':'
replay 0 ann:1,bob:1 ann bob
expect_text out 'bob | [blocked by ann]'

# A session that's slow or busy isn't blocked, and nor is one that waits for its own child.
steps bob 'sleep 0.2' 'for i in $(seq 20000); do :; done' \
  'flock 8; (sleep 0.2; flock -u 8) & flock lock8 true' 'echo bob >> state'
replay 0 ann:1,bob:4 ann bob
refuse_text out blocked

# Readers don't block each other, and both are in a writer's way.
steps reader 'flock -s 9' ':'
steps writer 'flock 9'
replay 0 reader:1,reader-2:1,writer:1 reader reader writer
expect_text out '[blocked by reader and reader-2]'
test "$(grep -c 'reader.*\[blocked' out)" = 0

# The writer is woken as each reader leaves.
steps reader 'flock -s 9' 'echo read >> state'
steps writer 'flock 9; echo written >> state'
replay 0 reader:1,reader-2:1,writer:1 reader reader writer
expect_output <<'END'
reader   | sh> flock -s 9
reader-2 | sh> flock -s 9
writer   | sh> flock 9; echo written >> state
writer   | [blocked by reader and reader-2]
reader   | sh> echo read >> state
writer   | [woken]
writer   | [blocked by reader-2]
reader-2 | sh> echo read >> state
writer   | [woken]
Final state:
  read
  read
  written
END

# A writer who turns into a reader lets a waiting reader in.
steps reader 'flock -s 9' ':'
steps writer 'flock 9' 'flock -s 9' ':'
replay 0 writer:1,reader:1,writer:1,reader:1 reader writer
expect_text out 'reader | [blocked by writer]'

# A waiter doesn't run until the step that frees it has ended, and waiters wake in order.
steps ann 'flock 9' 'flock -u 9; sleep 0.1; echo ann >> state' ':'
steps bob 'flock 9; echo bob >> state'
steps cy 'flock 9; echo cy >> state'
replay 0 ann:1,cy:1,bob:1 ann bob cy
test "$(tail -n 3 out | tr -d ' \n')" = anncybob

# That goes for each of a session's waiting processes.
steps ann 'flock 8; flock 9' 'flock -u 8; flock -u 9; sleep 0.2; echo ann >> state' ':'
steps bob '(flock 8; echo bob >> state) & (flock 9; echo bob >> state) & wait'
replay 0 ann:1,bob:1 ann bob
expect_state ann bob bob

# A wait for the session's own lock doesn't hide one for somebody else's.
steps ann 'flock 9' ':'
steps bob 'flock 8; (flock 9; flock -u 8) & flock lock8 true; echo bob >> state'
replay 0 ann:1,bob:1 ann bob
expect_text out 'bob | [blocked by ann]'
expect_state bob

# Two sessions that wait for each other are deadlocked.
steps ann 'flock 8' 'flock 9' 'echo ann >> state'
steps bob 'flock 9' 'flock 8; echo bob >> state'
replay 0 ann:1,bob:1,ann:1 ann bob
expect_text out 'ann | [deadlocked]'
expect_text out 'bob | [deadlocked]'
test "$(tail -n 1 out)" = 'Final state:'

# Nor does a deadlocked step go on when its wait is killed at the end of the trial.
steps ann 'flock 8' 'timeout 600 bash -c "flock 9; echo ann >> state"'
steps bob 'flock 9' 'timeout 600 bash -c "flock 8; echo bob >> state"'
for round in 1 2 3 4 5; do
  replay 0 ann:1,bob:1,ann:1 ann bob
  expect_state
done

# A blocked session's parent process doesn't run in the middle of somebody else's step.
steps ann 'flock 9' 'sleep 2; echo ann >> state'
steps bob 'timeout -s KILL --foreground 1.5 flock 9; echo bob >> state'
replay 0 ann:1,bob:1 ann bob
expect_state ann bob

# A lock is still ann's when the process that holds it has lost its parent.
steps ann "(flock lock9 sh -c ': > held; exec sleep 600' &); until test -e held; do sleep 0.01; done" ':'
steps bob 'flock 9; echo bob >> state'
replay 0 ann:1,bob:1 ann bob
expect_text out 'bob | [blocked by ann]'
expect_state bob

# A console that has died at its prompt doesn't get in the way of finding a holder.
steps ann 'echo $$ > ann' ':'
steps bob 'flock 9; kill $(cat ann); while test -e /proc/$(cat ann); do sleep 0.01; done' ':'
steps cy 'flock 9'
replay 0 ann:1,bob:1,cy:1 ann bob cy
expect_text out 'cy  | [blocked by bob]'
expect_text out 'ann | [killed by signal 15]'
