#!/usr/bin/env python3
"""Joins the built program to itself with real pipes, which the simulated machine doesn't have."""
import os
import subprocess
import time

from support import PROGRAM, shell, write

LINES = 40_000
LINES_START = b"payee,territory,period,amount\nBo,US,2026-11,1\n"
CARD_START = b"payee,add\nBo,1\n"

write("lines.csv", "payee,territory,period,amount\n" + "Ada Lovelace,US,2026-11,1\n" * LINES)
write("card.csv", "payee,add\nBo,1\n")
shell("rerate db init; rerate db load lines.csv")

# A listing can be loaded back into its own table, and can drive edits to it.
copy_month = "rerate db list | sed s/2026-11/2026-12/ | rerate db load -"
assert shell(copy_month) == f"loaded {LINES:,} lines\n"
shell("rerate db list | { read header; rerate db amend 1 --amount 2; cat > /dev/null; }")
assert shell("rerate db total") == f"lines,amount\n{2 * LINES},{2 * LINES + 1}.00\n"

# A listing that's loaded into a new table lists the same.
shell("rerate twin init; rerate db list | rerate twin load -")
assert shell("rerate twin list") == shell("rerate db list")

# A listing that meets damage near its end doesn't pass on the part before it as a whole table.
shell("cp -R db damaged; rerate copy init")
with open("damaged/lines.pages", "r+b") as file:
    file.seek(-2 * 8192, os.SEEK_END)
    file.write(b"damage")
shell("(rerate damaged list | rerate copy load -) 2> /dev/null || true")
assert shell("rerate copy total") == "lines,amount\n0,0.00\n"


def full_pipe():
    reading, writing = os.pipe()
    os.set_blocking(writing, False)
    try:
        while True:
            os.write(writing, b"x" * 512)
    except BlockingIOError:
        os.set_blocking(writing, True)
    return reading, writing


def expect_table_free(command):
    """Gives a command input that never ends and output that's never read, and edits beside it."""
    output = full_pipe()
    arguments = [PROGRAM, "db", *command.split()]
    with subprocess.Popen(arguments, stdin=subprocess.PIPE, stdout=output[1]) as stalled:
        try:
            stalled.stdin.write(CARD_START if "--card" in command else LINES_START)
            stalled.stdin.flush()
            time.sleep(0.3)
            shell(f"rerate db amend 1 --note 'beside {command}'")
            assert stalled.poll() is None, f"{command} should still be waiting"
        finally:
            stalled.kill()
    for end in output:
        os.close(end)


# Whichever command is waiting for its input or its output, others can use the table.
os.mkfifo("fifo")
idle_writer = os.open("fifo", os.O_RDWR)
for command in [
    "list",
    "show 1",
    "total --by payee",
    "check",
    "add --payee Bo --territory US --period 2026-11 --amount 1",
    "amend 1 --add 1",
    "load lines.csv",
    "load -",
    "load fifo",
    "preview --card card.csv --by payee",
    "preview --card -",
    "start --card -",
    "start --card fifo",
    "start --add 1",
    "run --steps 1",
    "status --watch",
    "cancel",
    "run",
    "run",  # This one finds nothing to do.
]:
    expect_table_free(command)
