#!/usr/bin/env python3
"""Re-rates five million lines by a card with a row for each payee, territory and month."""
import itertools

from support import timed

ROUNDS = 100  # Each row has one line in each.
MONTHS = [f"{2025 + month // 12}-{month % 12 + 1:02}" for month in range(25)]
GRID = list(itertools.product(range(10), range(200), MONTHS))

# Each row adds its own number to its lines' 1.00.
one_round = "".join(f"Label{payee},T{land:03},{month},1\n" for payee, land, month in GRID)
with open("lines.csv", "w") as file:
    file.writelines(["payee,territory,period,amount\n"] + [one_round] * ROUNDS)
with open("card.csv", "w") as file:
    file.write("payee,territory,from,to,add\n")
    for row, (payee, land, month) in enumerate(GRID, 1):
        file.write(f"Label{payee},T{land:03},{month},{month},{row}\n")

rows = range(1, len(GRID) + 1)
lines = ROUNDS * len(GRID)
total = f"lines,amount\n{lines},{lines + ROUNDS * sum(rows)}.00\n"

timed("init")
timed("load", "lines.csv")
assert timed("preview", "--card", "card.csv", "--by", "row").splitlines()[1:] == [
    f"{row},{ROUNDS},{ROUNDS}.00,{ROUNDS * (row + 1)}.00,{ROUNDS * row}.00" for row in rows
], "the preview is wrong"
timed("start", "--card", "card.csv")
assert timed("total") == total
assert timed("run") == f"finished: {lines:,} lines rewritten, 0 old amounts saved\n"
assert timed("total") == total
