#!/usr/bin/env python3
"""Runs the commands that README.md gives for making a backup and for restoring it."""
import os
import pathlib
import random
import subprocess

README = pathlib.Path(__file__).resolve().parent.parent / "README.md"
BACK_UP, RESTORE = [line for line in README.read_text().splitlines() if line.startswith("    flock ")]


def shell(command):
    subprocess.run(command, shell=True, check=True)


def edges(*words):
    return subprocess.check_output([os.environ["PROGRAM"], "db", *words], text=True)


def start_in(folder):
    os.mkdir(folder)
    os.chdir(folder)
    edges("init")


def try_two_backups():
    start_in("two")
    edges("add-node", "ann")
    shell(BACK_UP)
    edges("add-node", "bob")
    shell(BACK_UP)
    shell(RESTORE)
    assert edges("check") == "ok: 2 nodes, 0 edges, 0 groups\n"
    assert edges("nodes") == "1 ann\n2 bob\n"


def state():
    return edges("check") + edges("nodes")


def try_history(seed):
    """Whatever came before, a restore brings back the store as the last whole backup found it."""
    rng = random.Random(seed)
    start_in(f"history{seed}")
    if seed % 2:
        shell("mv db real && ln -s real db")
    shell(BACK_UP)
    saved = state()

    for step in range(30):
        action = rng.choice(["change", "change", "back up", "fail to back up", "restore"])
        if action == "change":
            edges("add-edge", f"node{step}", "knows", f"node{rng.randrange(30)}", "--create")
        elif action == "back up":
            shell(BACK_UP)
            saved = state()
        elif action == "fail to back up":
            assert subprocess.run(f"ulimit -f 0; {BACK_UP}", shell=True, capture_output=True).returncode
        else:
            shell(RESTORE)
            assert state() == saved, f"history {seed} restored the wrong store at step {step}"


top = os.getcwd()
for seed in range(10):
    try_history(seed)
    os.chdir(top)
try_two_backups()
