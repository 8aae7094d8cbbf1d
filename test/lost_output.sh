#!/bin/sh
# Runs the built program, $PROGRAM, with no standard output to print its answers to.
set -u
. "$(dirname "$0")/expect.sh"

"$PROGRAM" done init
"$PROGRAM" done add-node >&- 2> error
expect $? 5
echo add-node | "$PROGRAM" done batch >&- 2> error
expect $? 5
expect "$("$PROGRAM" done counts 2)" "node 2: 0 out, 0 in, mixed"

# This batch can't be read all at once, so its first answers are lost before its last lines are run.
"$PROGRAM" unfinished init
awk 'BEGIN { for (i = 0; i < 100000; i++) print "add-node" }' > input
"$PROGRAM" unfinished batch < input >&- 2> error
expect $? 3

# Each line adds a node, so the next node's number is that of the first line that wasn't run.
expect "$(cut -d : -f 2 error)" " line $("$PROGRAM" unfinished add-node)"
