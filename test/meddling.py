#!/usr/bin/env python3
"""Changes real files and folders while the built program waits for its turn at the table."""
import fcntl
import os
import subprocess
import time

from support import PATIENCE, rerate, write

HEADER = "payee,territory,period,amount\n"


def has_waiter():
    """A command holds the folder's lock while it waits for the table's."""
    folder = os.open("db", os.O_RDONLY)
    try:
        fcntl.flock(folder, fcntl.LOCK_EX | fcntl.LOCK_NB)
        return False
    except BlockingIOError:
        return True
    finally:
        os.close(folder)


def run_after_waiting(command, meanwhile):
    """Returns the command's exit code, and all that it printed."""
    with open("db/lines.pages") as pages:
        fcntl.flock(pages, fcntl.LOCK_EX)
        script = f'exec "$PROGRAM" db {command} 2>&1'
        waiter = subprocess.Popen(script, shell=True, stdout=subprocess.PIPE, text=True)
        deadline = time.monotonic() + PATIENCE
        while not has_waiter():
            assert time.monotonic() < deadline, f"{command} should be waiting"
            time.sleep(0.01)
        meanwhile()
    printed = waiter.communicate(timeout=PATIENCE)[0]
    return waiter.returncode, printed


# The simulated machine can't redirect standard input from a file.
rerate("init")
for load in ["load day.csv", "load - < day.csv", "load /dev/stdin < day.csv"]:
    write("day.csv", HEADER + "Bo,US,2026-10,5.00\n")
    fixed = HEADER + "Adele,US,2026-10,125.00\nCy,US,2026-10,7.00\n"
    code, printed = run_after_waiting(load, lambda: write("day.csv", fixed))
    assert code == 3 and "the file changed" in printed, (load, printed)
    assert rerate("total") == "lines,amount\n0,0.00\n"


def replace_folder():
    os.rename("db", "last-year")
    rerate("init")
    rerate(*"add --payee Bo --territory US --period 2027-01 --amount 5.00".split())


write("year.csv", HEADER + "Ada,US,2026-10,1.00\n" * 2000)
rerate("load", "year.csv")
rerate("start", "--add", "1")
assert run_after_waiting("run --pages 1", replace_folder) == (
    0,
    "finished: 2,000 lines rewritten, 0 old amounts saved\n",
)
assert rerate("total", folder="last-year") == "lines,amount\n2000,4000.00\n"
assert rerate("total") == "lines,amount\n1,5.00\n"
