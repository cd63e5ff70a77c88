#!/bin/sh
# Output that ends like a prompt is one only if the console then waits for its terminal.
set -eu
. "$(dirname "$0")/helpers"

# Bob's first step prints what looks like a prompt, pauses, and only then waits for ann's lock.
expect_bob_blocked() {
  replay 2 ann:1,bob:2 ann bob
  expect_text err "bob can't take step 3"
}

steps ann 'flock 9' ':'
for pause in 'sleep 0.2' 'x=$(sleep 0.2)' 'for i in $(seq 50); do x=$(sleep 0.001); done'; do
  steps bob "printf '90 -> '; $pause; flock 9; read -t 0 && echo early >> state" 'echo bob >> state'
  expect_bob_blocked
done

# The same goes for a pause after he's woken, and for one in his last step, which isn't cut short.
steps bob 'printf "90 -> "; flock 9; sleep 0.2; read -t 0 && echo early >> state' \
  'printf "95 -> "; sleep 0.2; echo bob >> state'
replay 0 ann:1,bob:1 ann bob
expect_state bob

# A console may read its terminal by another name, or have a child do it, while a job sleeps.
steps cy 'sleep 600 &' 'printf "tty> "; read a < /dev/tty' one 'printf "child> "; b=$(head -n 1)' two \
  'echo $a $b >> state'
replay 0 cy:1 cy
expect_state 'one two'

# A job that's stopped doesn't keep its console from being at a prompt.
steps ann 'sleep 600 & kill -STOP $!' 'echo ann >> state'
replay 0 ann:1 ann
expect_state ann

# Each of these calls is a pause when it waits for a pipe, and a prompt when it's for the terminal.
use_python_exchange
steps ann 'lockf(book, LOCK_EX)' pass
for wait in 'select([fd], [], [], seconds)' \
  'p = poll(); p.register(fd, POLLIN); p.poll(seconds * 1000)' \
  'p = epoll(); p.register(fd, EPOLLIN); p.poll(seconds)'; do
  steps bob "say('90 -> '); fd = os.pipe()[0]; seconds = 0.2; $wait; lockf(book, LOCK_EX)" pass
  expect_bob_blocked

  steps cy "say('name> '); fd = 0; seconds = 600; $wait; print('hello', input())" cy
  replay 0 cy:1 cy
  expect_text out 'cy | hello cy'
done

# A pause is still a pause if it's made of many short waits.
steps bob "say('90 -> '); fd = os.pipe()[0]; [select([fd], [], [], 0.0002) for _ in range(2000)]; lockf(book, LOCK_EX)" pass
expect_bob_blocked

# However often each of those calls times out, what counts is whether it's for the terminal.
for wait in 'select([fd], [], [], seconds)[0]' 'p.poll(seconds * 1000)' 'e.poll(seconds)'; do
  watch='p = poll(); p.register(fd, POLLIN); e = epoll(); e.register(fd, EPOLLIN)'
  for pace in '[0.0002] * 500' '[0.001] * 200' '[0.005] * 40' '[0.0001 * 2**n for n in range(6)] * 30'; do
    steps bob "say('90 -> '); fd = os.pipe()[0]; $watch; [$wait for seconds in $pace]; lockf(book, LOCK_EX)" pass
    expect_bob_blocked
  done

  for seconds in 0.005 0.1; do
    steps cy "say('name> '); fd = 0; $watch; any($wait for seconds in [$seconds] * 9999); print('hello', input())" cy
    replay 0 cy:1 cy
    expect_text out 'cy | hello cy'
  done
done
