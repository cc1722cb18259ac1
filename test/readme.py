#!/usr/bin/env python3
"""Runs README.md's examples in order, and checks that each prints just what's shown."""
import re
import subprocess
import textwrap
from pathlib import Path

README = Path(__file__).resolve().parent.parent / "README.md"
PRELUDE = 'cartons() { "$PROGRAM" "$@"; }\n'

# An example is an indented "$ command", and the indented lines below it that aren't commands.
examples = re.findall(r"^    \$ (.*)\n((?:    (?!\$).*\n)*)", README.read_text(), re.MULTILINE)
assert examples, "no examples were found"

for command, shown in examples:
    ended = subprocess.run(PRELUDE + command, shell=True, input="", capture_output=True, text=True)
    assert (ended.stdout, ended.stderr) == (textwrap.dedent(shown), ""), (command, ended)
