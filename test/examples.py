#!/usr/bin/env python3
"""Runs README.md's examples in order, and compares what they print with what it shows."""
import pathlib
import re
import subprocess

README = pathlib.Path(__file__).resolve().parent.parent / "README.md"

# An example is a line that starts with $, any more that start with >, and then its output.
examples = re.findall(r"^    \$ (.*\n(?:    > .*\n)*)((?:    [^$].*\n)*)", README.read_text(), re.M)
assert examples, "README.md has no examples"
for typed, shown in examples:
    command = typed.replace("\n    > ", "\n")
    printed = subprocess.check_output(["sh", "-c", 'edges() { "$PROGRAM" "$@"; }; ' + command], text=True)
    assert printed == re.sub(r"(?m)^    ", "", shown), f"{command}printed:\n{printed}"
