#!/usr/bin/env python3
"""Kills a real batch once it has answered, and damages each part of the journal that it left."""
import os
import pathlib
import subprocess

EDGES = [os.environ["PROGRAM"], "db"]


def check():
    outcome = subprocess.run(EDGES + ["check"], capture_output=True, text=True)
    return outcome.returncode, outcome.stdout


subprocess.run(EDGES + ["init"], check=True)
with subprocess.Popen(EDGES + ["batch"], stdin=subprocess.PIPE, stdout=subprocess.PIPE, bufsize=0) as batch:
    for line in [b"add-node\n"] * 2 + [b"add-edge 1 knows 2\n"] * 20:
        batch.stdin.write(line)
        assert batch.stdout.readline()
    batch.kill()

journal = pathlib.Path("db/journal")
whole = journal.read_bytes()
for at in [*range(0, len(whole), 37), len(whole) - 1]:
    journal.write_bytes(whole[:at] + bytes([whole[at] ^ 1]) + whole[at + 1 :])
    assert check() == (4, ""), f"a flipped bit at {at} wasn't reported"
    journal.write_bytes(whole[:at])
    assert check() == (4, ""), f"a cut at {at} wasn't reported"

journal.write_bytes(whole)
assert check() == (0, "ok: 2 nodes, 20 edges, 0 groups\n")
