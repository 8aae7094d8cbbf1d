#!/bin/sh
# Loads a million edges, which takes several checkpoints, and a fifth of them at one node.
set -eu
. "$(dirname "$0")/expect.sh"

"$PROGRAM" db init
awk 'BEGIN {
  for (i = 0; i < 100000; i++) print "add-node"
  print "add-edge 1 rare 2"
  for (i = 1; i < 1000000; i++) {
    source = i % 5 == 0 ? 1 : 2 + i * 7919 % 99999
    print "add-edge", source, "type" i % 8, 2 + i * 31 % 99999
  }
}' > input
"$PROGRAM" db batch < input > output
expect "$(tail -n 1 output)" 1000000
expect "$("$PROGRAM" db check)" "ok: 100,000 nodes, 1,000,000 edges, 9 groups"
expect "$("$PROGRAM" db counts 1)" "node 1: 200000 out, 0 in, regrouped"
expect "$("$PROGRAM" db neighbors 1 | grep -c '^out')" 200000

# The one rare edge is found without walking any of the others.
expect "$("$PROGRAM" db neighbors 1 --type rare | sed 's/group [0-9]*/group/')" \
  "out rare node 2 edge 1
visited 3 records: node 1, group, edge 1"

# All the rest of that node's edges are given the rare type too, which empties eight of its groups.
seq 6 5 1000000 | sed 's/.*/retype-edge & rare/' | "$PROGRAM" db batch > output
expect "$(head -n 1 output)" "edge 6 is 1 rare 157"
expect "$("$PROGRAM" db neighbors 1 --type rare | grep -c '^out')" 200000
expect "$("$PROGRAM" db check)" "ok: 100,000 nodes, 1,000,000 edges, 1 group"

expect "$("$PROGRAM" db delete-node 1)" "deleted node 1 and 200,000 edges"
expect "$("$PROGRAM" db check)" "ok: 99,999 nodes, 800,000 edges, 0 groups"
