#!/usr/bin/env python3
"""Times batches that share their store with questions, against the same work done apart."""
import os
import random
import subprocess
import time
from concurrent.futures import ThreadPoolExecutor

rng = random.Random(1)


def timed(script):
    start = time.monotonic()
    subprocess.run(["sh", "-ec", f'edges() {{ "$PROGRAM" "$@"; }}; {script}'], check=True)
    return time.monotonic() - start


def write_load(name, nodes, edges):
    with open(name, "w") as file:
        file.write("add-node\n" * nodes)
        for _ in range(edges):
            file.write(f"add-edge {rng.randint(1, nodes)} t {rng.randint(1, nodes)}\n")


def expect_check(totals):
    assert subprocess.check_output([os.environ["PROGRAM"], "db", "check"], text=True) == f"ok: {totals}\n"


def try_readme_pipeline():
    write_load("small", 2000, 200_000)
    fill = "rm -rf db; edges db init; edges db batch < small > /dev/null"
    loop = """for n in $(seq 2000); do
      edges db neighbors $n --direction out | awk '/^out/ {print "delete-edge", $6}'
    done"""

    timed(fill)
    apart = timed(f"{loop} > lines; edges db batch < lines > /dev/null")
    timed(fill)
    piped = timed(f"{loop} | edges db batch > /dev/null")
    print(f"README.md's pipeline took {piped:.1f} s, and {apart:.1f} s with a file")
    assert piped <= 5 * apart
    expect_check("2,000 nodes, 0 edges, 0 groups")


def ask_until(load):
    """Asks one question after another, and returns how long the slowest took."""
    slowest = 0
    while not load.done():
        start = time.monotonic()
        outcome = subprocess.run([os.environ["PROGRAM"], "db", "counts", "1"], capture_output=True)
        assert outcome.returncode == 0 or outcome.stderr == b"edges: there's no node 1\n"
        slowest = max(slowest, time.monotonic() - start)
    return slowest


def try_questions_beside_load():
    write_load("large", 200_000, 2_000_000)
    timed("rm -rf db; edges db init")
    alone = timed("edges db batch < large > /dev/null")
    for script in ["edges db batch < large", "cat large | edges db batch"]:
        timed("rm -rf db; edges db init")
        with ThreadPoolExecutor() as pool:
            load = pool.submit(timed, f"{script} > /dev/null")
            slowest = ask_until(load)
        print(f"{script} took {load.result():.1f} s, and {alone:.1f} s alone")
        print(f"The slowest question took {slowest:.1f} s")
        assert load.result() <= 3 * alone and slowest <= 2


try_readme_pipeline()
try_questions_beside_load()
