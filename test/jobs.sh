#!/bin/sh
# A hang-up signals only what closing a real terminal would, and the rest has time to end.
set -eu
. "$(dirname "$0")/helpers"

# Each last step starts a job under `timeout`, which gives it a process group of its own.
job='timeout 60 sh -c "sleep 0.2; echo $n >> state" &'
steps ann 'n=$(wc -l < state)' "$job"
steps bob "n=\$(wc -l < state); $job"
expect_exit 1 "$PROGRAM" explore --exchange ./shell-exchange ann bob
expect_output <<END
Serial outcome 1, from 2 schedules. Simplest: ann:2,bob:1
  0
  1

Anomaly 1, from 1 schedule. Simplest: ann:1,bob:1,ann:1
  ann | sh> n=\$(wc -l < state)
  bob | sh> n=\$(wc -l < state); $job
  ann | sh> $job
  Final state:
    0
    0

Schedules: 3 in all, 3 tried, 0 impossible, 0 untried.
1 outcome differs from every serial run.
END

# A setup's job is over before the operators begin.
expect_exit 0 "$PROGRAM" replay --exchange ./shell-exchange --setup ann bob:1 bob
expect_state 0 1
