#!/bin/sh
# Tries the toy exchange by itself.
set -eu

"$PROGRAM" toy init x
"$PROGRAM" toy show x | grep -qx 'ACME trading 90..110'
