#!/bin/sh
# Runs the built program, $PROGRAM, in pipelines that have the same store on both sides.
set -eu
. "$(dirname "$0")/expect.sh"

edges() { timeout 30 "$PROGRAM" "$@"; }

edges db init
printf 'add-node\nadd-node\nadd-node\n' | edges db batch > /dev/null
printf 'add-edge 1 knows 2\nadd-edge 2 knows 3\nadd-edge 3 knows 1\n' | edges db batch > /dev/null

# The batch waits for input, from commands that need the store. The sleep lets it go first.
for n in 1 2 3; do
  edges db neighbors $n --direction out | awk '/^out/ {print "delete-edge", $6}'
  sleep 0.2
done | edges db batch > output
expect "$(cat output)" "deleted edge 1
deleted edge 2
deleted edge 3"

# The batch waits for its answers to be read, by a reader that needs the store.
yes 'counts 1' | head -n 20000 > q
{ edges db batch < q; echo $? > code; } | { read -r _; edges db add-node; wc -l; } > output
expect "$(cat code output)" "0
4
19999"

# One batch feeds another, with more than the pipes between them can hold.
edges db batch < q | sed 's/.*/add-node/' | edges db batch > /dev/null
expect "$(edges db check)" "ok: 20,004 nodes, 0 edges, 0 groups"
