#!/usr/bin/env python3
"""Types README.md's examples in order, and expects each to print what's shown there."""
import re
from pathlib import Path

from support import shell

readme = (Path(__file__).resolve().parent.parent / "README.md").read_text()
examples = "".join(re.findall(r"^```console\n(.*?)^```", readme, re.MULTILINE | re.DOTALL))
steps = re.split(r"^\$ ", examples, flags=re.MULTILINE)[1:]
assert steps, "README.md has no examples"

for step in steps:
    command, shown = step.split("\n", 1)
    printed = shell(command)
    assert printed == shown, f"{command} printed:\n{printed}"
