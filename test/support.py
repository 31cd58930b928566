"""What the scripts in this folder share."""
import os
import signal
import subprocess
import time

PROGRAM = os.environ["PROGRAM"]
PATIENCE = 30  # Seconds. A command takes a few at most, unless it's stuck.
CARD_PATIENCE = 60  # A large card takes longer, and would take many minutes with no index.


def rerate(*arguments, folder="db", patience=PATIENCE):
    """Runs a command that has to succeed, and returns what it printed."""
    return subprocess.check_output([PROGRAM, folder, *arguments], text=True, timeout=patience)


def timed(*arguments):
    """Runs a command of a large card's test, and prints how long it took."""
    began = time.monotonic()
    printed = rerate(*arguments, patience=CARD_PATIENCE)
    print(f"{time.monotonic() - began:5.1f} s  {' '.join(arguments)}")
    return printed


def shell(script):
    """Runs a script in which `rerate` is the program, and returns what it printed."""
    with subprocess.Popen(
        ["sh", "-ec", 'rerate() { "$PROGRAM" "$@"; }\n' + script],
        stdout=subprocess.PIPE,
        text=True,
        start_new_session=True,
    ) as process:
        try:
            printed = process.communicate(timeout=PATIENCE)[0]
        except subprocess.TimeoutExpired:
            os.killpg(process.pid, signal.SIGKILL)
            raise SystemExit(f"stuck: {script}")
    assert process.returncode == 0, script
    return printed


def write(name, text):
    with open(name, "w") as file:
        file.write(text)


def money(cents):
    return f"{'-' if cents < 0 else ''}{abs(cents) // 100}.{abs(cents) % 100:02}"
