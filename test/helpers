# Shared by the scripts here, each of which runs in an empty folder.
examples=$(dirname "$0")/../examples

# Runs a command, saves what it prints in the files out and err, and checks its exit code.
expect_exit() {
  expected_code=$1
  shift
  code=0
  "$@" > out 2> err || code=$?
  if [ "$code" != "$expected_code" ]; then
    echo "$*: expected exit code $expected_code, but got $code: $(cat out err)"
    exit 1
  fi
}

expect_text() {
  grep -qF -- "$2" "$1" || { echo "expected '$2' in $1, but got: $(cat "$1")"; exit 1; }
}

refuse_text() {
  if grep -qF -- "$2" "$1"; then echo "didn't expect '$2' in $1: $(cat "$1")"; exit 1; fi
}

# Checks all of the file out against standard input.
expect_output() { diff - out; }

# Checks the final state of the replay in the file out, whose lines are the arguments.
expect_state() {
  if [ "$(sed '1,/^Final state:$/d; s/^  //' out)" != "$(printf '%s\n' "$@")" ]; then
    echo "expected the final state '$*', but got: $(cat out)"
    exit 1
  fi
}

# Writes an operator's script: its name, and then its steps.
steps() {
  name=$1
  shift
  printf '%s\n' "$@" > "$name"
}

# An exchange whose console runs each step as a shell command, so a test can make it do anything.
# Its state is the file named state, and descriptors 8 and 9 are files to lock.
cat > shell-exchange <<'END'
#!/bin/bash
cd "$2" || exit
case $1 in
  init) : > state ;;
  show) cat state ;;
  console)
    exec 8> lock8 9> lock9
    while printf %s "${CONSOLE_PROMPT:-sh> }" && IFS= read -r step; do eval "$step"; done ;;
esac
END
chmod +x shell-exchange

# The same in Python, from exchange.py. Without Python, the script ends here.
make_python_exchange() {
  python=$(python3 -c 'import sys; print(sys.executable)') || {
    echo "it needs python3" > "$SKIP_FILE"
    exit 0
  }

  { echo "#!$python -S"; cat "$(dirname "$0")/exchange.py"; } > python-exchange
  chmod +x python-exchange
}

# Replays a schedule on that, and checks all of the tester's remarks in it.
expect_remarks() {
  expected=$1
  shift
  expect_exit 0 "$PROGRAM" replay --exchange ./python-exchange "$@"
  remarks=$(sed -n 's/ *| \[\(.*\)\]$/ \1/p' out | paste -s -d ,)
  test "$remarks" = "$expected" || { echo "expected '$expected', but got: $(cat out)"; exit 1; }
}
