#!/bin/sh
# With --prompt, a step is typed only at one of the prompts that were named.
set -eu
. "$(dirname "$0")/helpers"
export CONSOLE_PROMPT='desk> '

# Bob's console listens to its terminal while it pauses after "90 -> ".
amend='printf "90 -> "; read -r -t 0.5 early && echo "early $early" >> state; flock 9; echo 95'
steps ann 'flock 9' 'echo ann >> state'
steps bob "$amend" 'echo bob >> state'
replay 0 --prompt 'desk> ' ann:1,bob:1 ann bob
expect_output <<END
ann | desk> flock 9
bob | desk> $amend
bob | 90 ->
bob | [blocked by ann]
ann | desk> echo ann >> state
bob | [woken]
bob | 95
bob | desk> echo bob >> state
Final state:
  ann
  bob
END

explore 0 --prompt 'desk> ' ann bob
refuse_text out early
expect_text out 'Schedules: 6 in all, 4 tried, 2 impossible, 0 untried.'

# There may be several prompts, and they needn't end in "> ".
CONSOLE_PROMPT='desk$ '
steps ann "printf 'Sure? [y/n] '; read -r a; echo \$a >> state" y
replay 0 --prompt '$ ' --prompt '[y/n] ' ann:2 ann
expect_output <<'END'
ann | desk$ printf 'Sure? [y/n] '; read -r a; echo $a >> state
ann | Sure? [y/n] y
Final state:
  y
END

# Whatever a console prints before it listens, it gets a line just if that ends in a named prompt.
CONSOLE_PROMPT='desk> '
listen_after() {
  steps ann "printf -- '$1'; read -r -t $2 line && echo heard >> state" 'echo ran >> state'
  replay 0 --prompt 'desk> ' --prompt '--More--' --prompt '[y/n]*' --prompt 'é: ' \
    --prompt "$(printf '\377?')" --prompt "$(printf 'ok\n#')" ann:2 ann
}

for output in 'my desk> ' '--More--' 'Sure? [y/n]*' 'caf\303\251: ' '\377?' 'ok\n#'; do
  listen_after "$output" 600
  expect_state heard
done

for output in '' '> ' 'esk> ' 'desk>' 'desk>  ' 'DESK> ' 'desk> \n' 'desk> 90 -> ' y '\251: ' \
  '\376?' '\357\277\275?' 'ok\r\n#'; do
  listen_after "$output" 0.2
  expect_state ran
done

# A named prompt is one only if the console then waits for its terminal.
steps ann 'printf "desk> "; sleep 0.2; read -t 0 && echo early >> state' 'echo ran >> state'
replay 0 --prompt 'desk> ' ann:2 ann
expect_state ran

# The first step waits for one too.
replay 2 --patience 2s --prompt '$ ' ann:1 ann
expect_text err "console 1 didn't open at a prompt"
