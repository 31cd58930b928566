#!/bin/sh
# Tries the built program, $PROGRAM, on real files. It runs in an empty folder.
set -eu

expect_equal() {
  [ "$1" = "$2" ] || { echo "expected '$2', but got '$1'"; exit 1; }
}

"$PROGRAM" db init
"$PROGRAM" db add --payee Ada --territory US --period 2026-11 --amount 12.50
expect_equal "$("$PROGRAM" db show 1 | tail -n 1)" "1,Ada,US,2026-11,12.50,"
