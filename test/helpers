# Shared by the scripts here, each of which runs in an empty folder.
examples=$(dirname "$0")/../examples

# Writes an operator's script: its name, and then its steps.
steps() {
  name=$1
  shift
  printf '%s\n' "$@" > "$name"
}

## Choosing the exchange

# An exchange whose console runs each step as a shell command, so a test can make it do anything.
# Its state is the file named state, and descriptors 8 and 9 are files to lock.
cat > shell-exchange <<'END'
#!/bin/bash
cd "$2" || exit
case $1 in
  init) : > state ;;
  show) cat state ;;
  console)
    exec 8> lock8 9> lock9
    while printf %s "${CONSOLE_PROMPT:-sh> }" && IFS= read -r step; do eval "$step"; done ;;
esac
END
chmod +x shell-exchange

# Each of these sets the exchange for the commands that follow it.
use_shell_exchange() { exchange=./shell-exchange; }
use_toy() { exchange=; }

# The shell exchange, as changed by the sed script $1.
use_edited_exchange() {
  exchange=./edited-exchange
  sed "$1" shell-exchange > $exchange
  chmod +x $exchange
}

# The shell exchange, started by a script that SIGHUP kills.
use_wrapped_exchange() {
  exchange=./wrapped-exchange
  printf '#!/bin/sh\n./shell-exchange "$@"\nexit\n' > $exchange
  chmod +x $exchange
}

# The one in exchange.py. Without Python the script ends here, so what needs it goes last.
use_python_exchange() {
  python=$(python3 -c 'import sys; print(sys.executable)') || {
    echo "it needs python3" > "$SKIP_FILE"
    exit 0
  }

  exchange=./python-exchange
  { echo "#!$python -S"; cat "$(dirname "$0")/exchange.py"; } > $exchange
  chmod +x $exchange
}

# What $SHAPE may be for that exchange.
shapes='thread last-thread child job orphan daemon plain'

use_shell_exchange

## Running the tester

# Runs that command on the chosen exchange, and saves what it prints in the files out and err. The
# exit code that it has to give comes first, and then its own arguments.
explore() { run_tester explore "$@"; }
replay() { run_tester replay "$@"; }

run_tester() {
  command=$1 expected_code=$2 code=0
  shift 2
  set -- "$PROGRAM" "$command" ${exchange:+--exchange "$exchange"} "$@"

  # No replay here takes this long, unless it waits out a console that it should have killed.
  if [ "$command" = replay ]; then set -- timeout 40 "$@"; fi
  "$@" > out 2> err || code=$?
  if [ "$code" != "$expected_code" ]; then
    echo "$*: expected exit code $expected_code, but got $code: $(cat out err)"
    exit 1
  fi
}

## Checking what it printed

expect_text() {
  grep -qF -- "$2" "$1" || { echo "expected '$2' in $1, but got: $(cat "$1")"; exit 1; }
}

refuse_text() {
  if grep -qF -- "$2" "$1"; then echo "didn't expect '$2' in $1: $(cat "$1")"; exit 1; fi
}

# Checks all of the file out against standard input.
expect_output() { diff - out; }

# Checks a replay's final state, whose lines are the arguments.
expect_state() { expect_part 'the final state' '1,/^Final state:$/d; s/^  //; p' "$@"; }

# Checks all of the tester's remarks in a replay, each given as in 'bob blocked by ann'.
expect_remarks() { expect_part 'the remarks' 's/ *| \[\(.*\)\]$/ \1/p' "$@"; }
expect_no_remarks() { expect_remarks; }

# Checks the lines that the sed script $2 picks from the file out against the arguments after it.
expect_part() {
  what=$1 found=$(sed -n "$2" out)
  shift 2
  if [ "$found" != "$(printf '%s\n' "$@")" ]; then
    echo "expected $what '$*', but got: $(cat out)"
    exit 1
  fi
}

# Prints a replay on the Python exchange without its steps, to compare with that of other steps.
without_steps() { grep -v 'py>' out; }
