#!/usr/bin/env python3
"""Re-rates two million lines with the built program, while killing it and changing its table."""
import os
import random
import subprocess
import time
from concurrent.futures import ThreadPoolExecutor

from support import PROGRAM, money, rerate, write

LINES = 2_000_000
rng = random.Random(1)

territories = [rng.choice(["US", "DE", "JP"]) for _ in range(LINES)]
original = [rng.randrange(-500, 50_000) for _ in range(LINES)]
notes = {}


def listing(amounts, first=0):
    return "id,payee,territory,period,amount,note\n" + "".join(
        f"{at + 1},Artist {at % 9973},{territories[at]},2026-11,{money(cents)},{notes.get(at, '')}\n"
        for at, cents in enumerate(amounts[first:], first)
    )


def expect_table(amounts):
    assert rerate("list") == listing(amounts), "the listing is wrong"
    assert rerate("check") == f"ok: {len(amounts):,} lines\n"


def progress():
    return rerate("status").splitlines()[-1]


def load_more(*tables):
    """Loads lines that the rule would match, and adds them unchanged to each list of amounts."""
    first = len(territories)
    added = [rng.randrange(1, 50_000) for _ in range(10_000)]
    territories.extend(["US"] * len(added))
    for amounts in tables:
        amounts.extend(added)
    write("more.csv", listing(tables[0], first))
    rerate("load", "more.csv")


def adjust_together(*tables):
    """Has eight people adjust one line at once, and adds their sum to each list of amounts."""
    at = territories.index("US", rng.randrange(LINES // 2))
    command, times, extra = ["amend", str(at + 1), "--add", "1.50"], 40, 150
    with ThreadPoolExecutor(8) as people:
        printed = list(people.map(lambda _: rerate(*command), range(times)))

    # Each one started from where another had left the line.
    befores = [tables[0][at] + done * extra for done in range(times)]
    assert sorted(printed) == sorted(
        f"line {at + 1} goes from {money(cents)} to {money(cents + extra)}\n" for cents in befores
    )
    for amounts in tables:
        amounts[at] += times * extra


def harass(amounts, phase, rounds):
    """Starts a worker and kills it, again and again. Meanwhile, moves a row and reads the total."""
    total = f"lines,amount\n{len(amounts)},{money(sum(amounts))}\n"
    for _ in range(rounds):
        before = progress()

        # The limit on steps keeps even a fast machine from finishing the job.
        worker = subprocess.Popen(
            [PROGRAM, "db", "run", "--pages", "16", "--steps", "20"], stdout=subprocess.DEVNULL
        )
        try:
            while progress() == before and worker.poll() is None:
                time.sleep(0.001)
            at = rng.randrange(LINES)
            notes[at] = "x" * rng.randrange(1000, 7000)
            rerate("amend", str(at + 1), "--note", notes[at])
            assert rerate("total") == total, "the total changed during the job"
            time.sleep(rng.random() * 0.01)
        finally:
            worker.kill()
        assert worker.wait() in (0, -9)
        assert progress().startswith(phase)


write("lines.csv", listing(original))
rerate("init")
rerate("load", "lines.csv")


def after_cut():
    return [
        (-1 if cents < 0 else 1) * ((abs(cents) * 37 + 50) // 100) if territory == "US" else cents
        for territory, cents in zip(territories, original)
    ]


# The first job is canceled partway.
cut = after_cut()
rerate("start", "--territory", "US", "--scale", "0.37")
load_more(cut, original)
adjust_together(cut, original)
harass(cut, "applying", rounds=8)
rerate("run", "--steps", "10")
rerate("cancel")
load_more(original)
adjust_together(original)
harass(original, "canceling", rounds=8)
assert rerate("run").startswith("canceled")
expect_table(original)

# The second runs to its end.
cut, qualifying = after_cut(), territories.count("US")
rerate("start", "--territory", "US", "--scale", "0.37")
harass(cut, "applying", rounds=12)
load_more(cut)
adjust_together(cut)
expect_table(cut)
assert os.path.getsize("db/journal") < 1 << 20, "a step's journal should be small"
assert rerate("run").startswith(f"finished: {qualifying:,} lines rewritten")
expect_table(cut)
