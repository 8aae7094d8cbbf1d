#!/usr/bin/env python3
"""Times batches that share their store with questions, against the same work done apart."""
import os
import random
import subprocess
import time

rng = random.Random(1)


def timed(script):
    start = time.monotonic()
    subprocess.run(["sh", "-ec", f'edges() {{ "$PROGRAM" "$@"; }}; {script}'], check=True)
    return time.monotonic() - start


def write_load(name, nodes, edges):
    with open(name, "w") as file:
        file.write("add-node\n" * nodes)
        for _ in range(edges):
            file.write(f"add-edge {rng.randint(1, nodes)} t {rng.randint(1, nodes)}\n")


def expect_check(totals):
    assert subprocess.check_output([os.environ["PROGRAM"], "db", "check"], text=True) == f"ok: {totals}\n"


def try_readme_pipeline():
    write_load("small", 2000, 200_000)
    fill = "rm -rf db; edges db init; edges db batch < small > /dev/null"
    loop = """for n in $(seq 2000); do
      edges db neighbors $n --direction out | awk '/^out/ {print "delete-edge", $6}'
    done"""

    timed(fill)
    apart = timed(f"{loop} > lines; edges db batch < lines > /dev/null")
    timed(fill)
    piped = timed(f"{loop} | edges db batch > /dev/null")
    print(f"README.md's pipeline took {piped:.1f} s, and {apart:.1f} s with a file")
    assert piped <= 5 * apart
    expect_check("2,000 nodes, 0 edges, 0 groups")


try_readme_pipeline()
