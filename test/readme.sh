#!/bin/sh
# The first example in README.md runs as it's shown.
set -eu
. "$(dirname "$0")/helpers"
use_toy
readme=$examples/../README.md
cp -R "$examples" examples

explore 1 $(sed -n 's|^    tmp/keystrokes explore ||p' "$readme" | head -n 1)
sed -n '/^    Serial outcome 1/,/^    1 outcome differs/{s/^    //; p}' "$readme" | expect_output
