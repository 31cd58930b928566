#!/bin/sh
# Follows README.md's examples with the built program, $PROGRAM. It runs in an empty folder.
set -eu

rerate() { "$PROGRAM" "$@"; }

cat > lines.csv <<'END'
payee,territory,period,amount,note
Ada,US,2026-10,10.01,
Ada,DE,2026-11,0.05,
Bo,US,2026-11,-2.50,refund
END

{
  rerate db init
  rerate db load lines.csv
  rerate db start --territory US --scale 0.9
  rerate db total
  rerate db run
  rerate db list
  rerate db check
} > printed

diff - printed <<'END'
loaded 3 lines
job 1: scale by 0.9 where territory is US
it takes 2 lines from 7.51 to 6.76
lines,amount
3,6.81
finished: 2 lines rewritten, 0 old amounts saved
id,payee,territory,period,amount,note
1,Ada,US,2026-10,9.01,
2,Ada,DE,2026-11,0.05,
3,Bo,US,2026-11,-2.25,refund
ok: 3 lines
END

cat > card.csv <<'END'
payee,territory,add,scale
Ada,,,1.1
,US,-0.10,
END

{
  rerate db preview --card card.csv --by payee
  rerate db start --card card.csv
  rerate db amend 1 --add 1.50
} > printed

diff - printed <<'END'
payee,lines,before,after,change
Ada,2,9.06,9.97,0.91
Bo,1,-2.25,-2.35,-0.10
job 2: rate card of 2 rows
it takes 3 lines from 6.81 to 7.62
line 1 goes from 9.91 to 11.41
END

rerate copy init
rerate db list | rerate copy load -
[ "$(rerate copy list)" = "$(rerate db list)" ]
