#!/bin/sh
# An anomaly is shown only if its schedule came out the same twice.
set -eu
. "$(dirname "$0")/helpers"

steps ann 'echo $$ > state' :
steps bob : :
explore 2 ann bob
expect_text err "the exchange doesn't repeat itself: ann:1,bob:2,ann:1 "
refuse_text out Anomaly

# The serial runs are played once, and the trial that doesn't repeat stays untried.
steps ann "echo >> $PWD/plays; wc -l < $PWD/plays > state" true
steps bob true
explore 2 ann bob
expect_text err "the exchange doesn't repeat itself: ann:1,bob:1,ann:1 "
expect_output <<END
Serial outcome 1, from 1 schedule. Simplest: ann:2,bob:1
  1

Serial outcome 2, from 1 schedule. Simplest: bob:1,ann:2
  2

Schedules: 3 in all, 2 tried, 0 impossible, 1 untried.
Every outcome so far matches a serial run.
END

# A replay is played once too.
replay 0 ann:1,bob:1 ann bob
test "$(wc -l < plays)" = 5

# The second play uses none of the budget, and adds to no number.
use_toy
steps halt 'halt ACME' news yes
steps limits 'limits ACME' 95 120 yes
explore 1 --budget 35 halt limits
expect_output <<END
Serial outcome 1, from 2 schedules. Simplest: halt:3,limits:4
  ACME halted 95..120
  BOLT trading 40..60
  CRUX trading 200..250

Anomaly 1, from 33 schedules. Simplest: halt:1,limits:4,halt:2
  halt   | exchange> halt ACME
  limits | exchange> limits ACME
  limits | Lower limit> 95
  limits | Upper limit> 120
  limits | Set the limits of ACME to 95..120? yes/no> yes
  limits | Done: ACME trading 95..120
  halt   | Reason> news
  halt   | Mark ACME as halted (news)? yes/no> yes
  halt   | Done: ACME halted 90..110
  Final state:
    ACME halted 90..110
    BOLT trading 40..60
    CRUX trading 200..250

halt was blocked by limits in 19 schedules.
Schedules: 35 in all, 35 tried, 0 impossible, 0 untried.
1 outcome differs from every serial run.
END
