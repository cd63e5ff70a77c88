#!/bin/sh
# Long scripts and large teams have more schedules than 64 bits can count.
set -eu
. "$(dirname "$0")/helpers"
use_toy

yes 'status ACME' | head -n 50 > long
explore 0 --budget 20 long long
expect_text out '20 tried, 0 impossible, 100,891,344,545,564,193,334,812,497,236 untried.'

yes 'status ACME' | head -n 1000 > longer
explore 0 --budget 3 longer longer
expect_text out '3 tried'

# Five operators have 120 serial runs, and all of them come before any other.
steps amend 'limits ACME' 1 2 yes
explore 0 --budget 120 amend amend amend amend amend
refuse_text out blocked
expect_text out 'Schedules: 305,540,235,000 in all, 120 tried, '

# The number of serial runs is given in full. For these scripts it has 12,039 digits.
yes 'status ACME
---' | head -n 40000 > commands
explore 2 --divider --- commands commands
test "$(sed 's/.* need //' err | tr -d ',\n' | wc -c)" = 12039

# A long setup is typed to its end.
cat longer amend > opening
steps ann 'status ACME'
replay 0 --setup opening ann:1 ann
expect_text out 'ann | ACME trading 1..2'
