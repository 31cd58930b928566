#!/usr/bin/env python3
"""Re-rates five million lines by a card with a row for each of 50,000 payees, and times it."""
from support import money, timed

PAYEES = 50_000
ROUNDS = 100  # Each payee has one line in each, so no two lines in a page share a payee.


def original(payee):
    return payee * 7 % 9001


def percent(payee):
    return 50 + payee % 100


def sums(lines, before, after):
    return f"{lines},{money(before)},{money(after)},{money(after - before)}\n"


def one_round(territory):
    return "".join(
        f"Artist {payee},{territory},2026-11,{money(original(payee))}\n" for payee in range(PAYEES)
    )


with open("lines.csv", "w") as file:
    file.write("payee,territory,period,amount\n" + one_round("JP"))
    file.writelines([one_round("US")] * (ROUNDS - 1))

# The first row takes every payee's line in JP, and the payees' own rows leave none for the last.
with open("card.csv", "w") as file:
    file.write("payee,territory,add,scale\n,JP,1.00,\n")
    file.writelines(f"Artist {payee},,,{money(percent(payee))}\n" for payee in range(PAYEES))
    file.write(",US,,2\n")

once = sum(original(payee) for payee in range(PAYEES))
rows = [(PAYEES, once, once + 100 * PAYEES)]
for payee in range(PAYEES):
    scaled = (original(payee) * percent(payee) + 50) // 100
    rows.append((ROUNDS - 1, (ROUNDS - 1) * original(payee), (ROUNDS - 1) * scaled))
rows.append((0, 0, 0))
lines, before, after = map(sum, zip(*rows))

timed("init")
timed("load", "lines.csv")
assert timed("preview", "--card", "card.csv", "--by", "row") == (
    "row,lines,before,after,change\n"
    + "".join(f"{number},{sums(*row)}" for number, row in enumerate(rows, 1))
), "the preview is wrong"

# The first job is canceled partway, and the second runs to its end.
for number, is_canceled in [(1, True), (2, False)]:
    assert timed("start", "--card=card.csv") == (
        f"job {number}: rate card of 50,002 rows\n"
        f"it takes {lines:,} lines from {money(before)} to {money(after)}\n"
        "1 of 50,002 rows took no line\n"
    )
    assert timed("run", "--steps", "20").startswith("applying")
    assert timed("total") == f"lines,amount\n{lines},{money(after)}\n"
    if is_canceled:
        timed("cancel")
    assert timed("run").startswith("canceled" if is_canceled else f"finished: {lines:,} lines")
    assert timed("total") == f"lines,amount\n{lines},{money(before if is_canceled else after)}\n"

assert timed("check") == f"ok: {lines:,} lines\n"
