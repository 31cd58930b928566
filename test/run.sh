#!/bin/sh
# Follows README.md's example with the built program, $PROGRAM. It runs in an empty folder.
set -eu

rerate() { "$PROGRAM" "$@"; }

cat > lines.csv <<'END'
payee,territory,period,amount,note
Ada,US,2026-10,10.01,
Ada,DE,2026-11,0.05,
Bo,US,2026-11,-2.50,refund
END

{
  rerate db init
  rerate db load lines.csv
  rerate db start --territory US --scale 0.9
  rerate db total
  rerate db run
  rerate db list
  rerate db check
} > printed

diff - printed <<'END'
loaded 3 lines
job 1: scale by 0.9 where territory is US
it takes 2 lines from 7.51 to 6.76
lines,amount
3,6.81
finished: 2 lines rewritten, 0 old amounts saved
id,payee,territory,period,amount,note
1,Ada,US,2026-10,9.01,
2,Ada,DE,2026-11,0.05,
3,Bo,US,2026-11,-2.25,refund
ok: 3 lines
END

rerate copy init
rerate db list | rerate copy load -
[ "$(rerate copy list)" = "$(rerate db list)" ]
