#!/usr/bin/env python3
"""Kills real batches at random moments, and compares what's left with what they were asked to do."""
import os
import random
import subprocess
import time

EDGES = [os.environ["PROGRAM"], "db"]
NODES = 3000
rng = random.Random(1)


def run(*words, text=""):
    return subprocess.run(
        EDGES + list(words), input=text, stdout=subprocess.PIPE, text=True, check=True
    ).stdout


def stored_edges():
    """Returns each edge as (source, type, target), once it has been seen from both ends."""
    seen = {"out": {}, "in": {}}
    node = 1
    for line in run("batch", text="".join(f"neighbors {n + 1}\n" for n in range(NODES))).splitlines():
        if line.startswith("visited"):
            node += 1
            continue
        direction, kind, _, other, _, edge = line.split()
        ends = (node, kind, int(other)) if direction == "out" else (int(other), kind, node)
        assert int(edge) not in seen[direction], f"edge {edge} is listed twice"
        seen[direction][int(edge)] = ends
    assert seen["out"] == seen["in"], "an edge is at only one of its ends"
    return seen["out"]


def plan(edges):
    """Returns some lines, and a fingerprint of the graph after each prefix of them."""
    edges = dict(edges)
    doomed = list(edges)
    rng.shuffle(doomed)
    lines, fingerprints = [], [sum(map(hash, edges.values()))]
    for _ in range(40_000):
        if doomed and rng.random() < 0.2:
            edge = rng.choice(doomed)
            was = edges[edge]
            edges[edge] = (was[0], rng.choice("abcd"), was[2])
            lines.append(f"retype-edge {edge} {edges[edge][1]}\n")
            fingerprints.append(fingerprints[-1] - hash(was) + hash(edges[edge]))
        elif doomed and rng.random() < 0.4:
            edge = doomed.pop()
            lines.append(f"delete-edge {edge}\n")
            fingerprints.append(fingerprints[-1] - hash(edges[edge]))
        else:
            ends = (rng.randint(1, NODES), rng.choice("abc"), rng.randint(1, NODES))
            lines.append("add-edge {} {} {}\n".format(*ends))
            fingerprints.append(fingerprints[-1] + hash(ends))
    return lines, fingerprints


run("init", "--crowded-at", "30", "--step-size", "4")
run("batch", text="add-node\n" * NODES)
edges = {}
for _ in range(15):
    lines, fingerprints = plan(edges)
    with open("input", "w") as file:
        file.writelines(lines)

    with open("input") as source, open("output", "w") as sink:
        batch = subprocess.Popen(EDGES + ["batch"], stdin=source, stdout=sink)
        time.sleep(rng.uniform(0, 0.1))
        batch.kill()
        assert batch.wait() in (0, -9)

    with open("output") as file:
        answered = file.read().count("\n")

    # A reader sees the store as the kill left it, and the next batch repairs it.
    report = run("check")
    edges = stored_edges()
    assert f" {len(edges):,} edge" in report, report
    assert sum(map(hash, edges.values())) in fingerprints[answered:], "not a prefix of the batch"
