#!/usr/bin/env python3
"""Re-rates two million lines with the built program, while killing it and moving rows under it."""
import os
import random
import subprocess
import time

LINES = 2_000_000
COMMAND = [os.environ["PROGRAM"], "db"]
rng = random.Random(1)

territories = [rng.choice(["US", "DE", "JP"]) for _ in range(LINES)]
original = [rng.randrange(-500, 50_000) for _ in range(LINES)]
notes = {}


def rerate(*arguments):
    done = subprocess.run([*COMMAND, *arguments], check=True, stdout=subprocess.PIPE, text=True)
    return done.stdout


def money(cents):
    return f"{'-' if cents < 0 else ''}{abs(cents) // 100}.{abs(cents) % 100:02}"


def listing(amounts):
    return "id,payee,territory,period,amount,note\n" + "".join(
        f"{at + 1},Artist {at % 9973},{territories[at]},2026-11,{money(cents)},{notes.get(at, '')}\n"
        for at, cents in enumerate(amounts)
    )


def expect_table(amounts):
    assert rerate("list") == listing(amounts), "the listing is wrong"
    assert rerate("check") == f"ok: {LINES:,} lines\n"


def progress():
    return rerate("status").splitlines()[-1]


def harass(amounts, phase, rounds):
    """Starts a worker and kills it, again and again. Meanwhile, moves a row and reads the total."""
    total = f"lines,amount\n{LINES},{money(sum(amounts))}\n"
    for _ in range(rounds):
        before = progress()

        # The limit on steps keeps even a fast machine from finishing the job.
        worker = subprocess.Popen(
            [*COMMAND, "run", "--pages", "16", "--steps", "20"], stdout=subprocess.DEVNULL
        )
        try:
            while progress() == before and worker.poll() is None:
                time.sleep(0.001)
            at = rng.randrange(LINES)
            notes[at] = "x" * rng.randrange(1000, 7000)
            rerate("amend", str(at + 1), "--note", notes[at])
            assert rerate("total") == total, "the total changed during the job"
            time.sleep(rng.random() * 0.01)
        finally:
            worker.kill()
        assert worker.wait() in (0, -9)
        assert progress().startswith(phase)


with open("lines.csv", "w") as file:
    file.write(listing(original))
rerate("init")
rerate("load", "lines.csv")

cut = [
    (-1 if cents < 0 else 1) * ((abs(cents) * 37 + 50) // 100) if territory == "US" else cents
    for territory, cents in zip(territories, original)
]

# The first job is canceled partway.
rerate("start", "--territory", "US", "--scale", "0.37")
harass(cut, "applying", rounds=8)
rerate("run", "--steps", "10")
rerate("cancel")
harass(original, "canceling", rounds=8)
assert rerate("run").startswith("canceled")
expect_table(original)

# The second runs to its end.
rerate("start", "--territory", "US", "--scale", "0.37")
harass(cut, "applying", rounds=12)
expect_table(cut)
assert os.path.getsize("db/journal") < 1 << 20, "a step's journal should be small"
assert rerate("run").startswith(f"finished: {territories.count('US'):,} lines rewritten")
expect_table(cut)
