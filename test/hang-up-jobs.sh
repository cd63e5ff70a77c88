#!/bin/sh
# A hang-up signals only what closing a real terminal would, and the rest has time to end.
set -eu
. "$(dirname "$0")/helpers"

# Each last step starts a job under `timeout`, which gives it a process group of its own.
job='timeout 60 sh -c "sleep 0.2; echo $n >> state" &'
steps ann 'n=$(wc -l < state)' "$job"
steps bob "n=\$(wc -l < state); $job"
explore 1 ann bob
expect_output <<END
Serial outcome 1, from 2 schedules. Simplest: ann:2,bob:1
  0
  1

Anomaly 1, from 1 schedule. Simplest: ann:1,bob:1,ann:1
  ann | sh> n=\$(wc -l < state)
  bob | sh> n=\$(wc -l < state); $job
  ann | sh> $job
  Final state:
    0
    0

Schedules: 3 in all, 3 tried, 0 impossible, 0 untried.
1 outcome differs from every serial run.
END

# A setup's job is over before the operators begin.
replay 0 --setup ann bob:1 bob
expect_state 0 1

# Nothing that a console starts outlives the trial.
steps ann "(setsid sh -c 'echo \$\$ > $PWD/stray; exec sleep 600' &)" \
  "until test -s $PWD/stray; do sleep 0.01; done"
replay 0 --patience 3s ann:1 ann
test ! -e "/proc/$(cat stray)"

use_python_exchange  # Only to find Python, which plays the plain terminal.
use_shell_exchange

# A job says whether it got SIGHUP. Its work takes until a while after the hang-up.
cat > job <<'END'
#!/bin/bash
trap 'echo hung up >> state; exit' HUP
mkfifo quiet
exec 5<> quiet
echo $$ > started
until ! test -t 1; do read -t 0.01 -u 5; done
read -t 1 -u 5
echo done >> state
END

# This one is in the foreground, and saves when its input ends.
cat > editor <<'END'
#!/bin/bash
printf 'editor> '
read -r line
sleep 0.3
echo saved >> state
END

chmod +x job editor

# Checks that the steps leave the same state as on a terminal that's just closed.
compare() {
  echo "$exchange: $*"
  steps ann "$@"
  "$python" "$(dirname "$0")/plain_terminal.py" "$exchange" ann > real &
  replay 0 ann:1 ann
  wait $!
  expect_state "$(cat real)"
}

started='until test -s started; do sleep 0.01; done'
job=$PWD/job
for console in : 'trap "" HUP' 'trap "sleep 0.05; exit" HUP'; do
  for start in "$job &" "timeout 60 $job &" "set -m; $job &" "set -m; $job | cat &" \
    "set -m; ($job &) &" "setsid $job &" "setsid timeout 60 $job &"; do
    compare "$start" "$started; $console"
  done
done

use_wrapped_exchange
compare "timeout 60 $job &" "$started"
compare "$job &" "$started"
use_shell_exchange

# A job that the console had stopped does get SIGHUP, as nobody is left to continue it.
compare "set -m; $job &" "$started; kill -STOP \$!; sleep 0.05"

# A console that ignores SIGHUP goes on waiting for its foreground job.
compare 'trap "" HUP' "$PWD/editor"
compare 'trap "" HUP; set -m' "$PWD/editor"

# So does a shell between the two, which isn't in the foreground and gets no signal.
steps inner "trap 'echo hung up >> state' HUP; env --ignore-signal=HUP $PWD/editor; echo \$? >> state"
compare "bash --norc -i $PWD/inner"

# The job also lives if its session gave no prompt in time.
steps ann "timeout 60 $job & $started; sleep 60"
replay 0 --patience 3s ann:1 ann
expect_text out 'ann | [gave no prompt in time]'
expect_state done
