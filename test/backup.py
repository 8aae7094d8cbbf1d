#!/usr/bin/env python3
"""Runs the commands that README.md gives for making a backup and for restoring it."""
import os
import pathlib
import subprocess

README = pathlib.Path(__file__).resolve().parent.parent / "README.md"
BACK_UP, RESTORE = [line for line in README.read_text().splitlines() if line.startswith("    flock ")]


def shell(command):
    subprocess.run(command, shell=True, check=True)


def edges(*words):
    return subprocess.check_output([os.environ["PROGRAM"], "db", *words], text=True)


edges("init")
edges("add-node", "ann")
shell(BACK_UP)
edges("add-node", "bob")
shell(BACK_UP)
shell(RESTORE)
assert edges("check") == "ok: 2 nodes, 0 edges, 0 groups\n"
assert edges("nodes") == "1 ann\n2 bob\n"
