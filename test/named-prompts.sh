#!/bin/sh
# With --prompt, a step is typed only at one of the prompts that were named.
set -eu
. "$(dirname "$0")/helpers"
export CONSOLE_PROMPT='desk> '

replay() { expect_exit 0 "$PROGRAM" replay --exchange ./shell-exchange "$@"; }

# Bob's console listens to its terminal while it pauses after "90 -> ".
amend='printf "90 -> "; read -r -t 0.5 early && echo "early $early" >> state; flock 9; echo 95'
steps ann 'flock 9' 'echo ann >> state'
steps bob "$amend" 'echo bob >> state'
replay --prompt 'desk> ' ann:1,bob:1 ann bob
expect_output <<END
ann | desk> flock 9
bob | desk> $amend
bob | 90 ->
bob | [blocked by ann]
ann | desk> echo ann >> state
bob | [woken]
bob | 95
bob | desk> echo bob >> state
Final state:
  ann
  bob
END

expect_exit 0 "$PROGRAM" explore --exchange ./shell-exchange --prompt 'desk> ' ann bob
refuse_text out early
expect_text out 'Schedules: 6 in all, 4 tried, 2 impossible, 0 untried.'

# There may be several prompts, and they needn't end in "> ".
CONSOLE_PROMPT='desk$ '
steps ann "printf 'Sure? [y/n] '; read -r a; echo \$a >> state" y
replay --prompt '$ ' --prompt '[y/n] ' ann:2 ann
expect_output <<'END'
ann | desk$ printf 'Sure? [y/n] '; read -r a; echo $a >> state
ann | Sure? [y/n] y
Final state:
  y
END
