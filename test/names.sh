#!/bin/sh
# Runs the built program, $PROGRAM, with a million names, and with batches that race and are killed.
set -eu
. "$(dirname "$0")/expect.sh"

# Prints lines that each add an edge between two new nodes.
pairs() { seq "$1" | sed 's/.*/add-edge from-& needs to-& --create/'; }

"$PROGRAM" large init
pairs 500000 | "$PROGRAM" large batch > /dev/null
expect "$("$PROGRAM" large counts to-500000)" "node to-500000: 0 out, 1 in, mixed"
expect "$("$PROGRAM" large nodes | sed -n '777777p')" "777777 from-388889"

# Freed names make room for new ones.
size=$(cat large/nodes large/names large/buckets | wc -c)
seq 50000 | awk '{
  print "delete-node from-" $1; print "add-node new-" $1; print "name-node to-" $1, "renamed-" $1
}' | "$PROGRAM" large batch > /dev/null
expect "$(cat large/nodes large/names large/buckets | wc -c)" "$size"
expect "$("$PROGRAM" large check)" "ok: 1,000,000 nodes, 450,000 edges, 0 groups"

# Three batches race to create the same nodes, and are killed partway.
"$PROGRAM" raced init
pairs 100000 > input
batches=
for batch in a b c; do
  "$PROGRAM" raced batch < input > "answers.$batch" &
  batches="$batches $!"
done
timeout 60 sh -c 'until [ -s answers.a ] && [ -s answers.b ] && [ -s answers.c ]; do sleep 0.05; done'
kill -9 $batches 2> /dev/null || true  # One may have finished.
wait

# Each name is there once, each pair is whole, and no node is without its edge.
"$PROGRAM" raced check > /dev/null
"$PROGRAM" raced nodes > listed
pairs $(($(wc -l < listed) / 2)) | awk '{ print 2 * NR - 1, $2; print 2 * NR, $4 }' | cmp - listed
awk '{ print "counts", $2 }' listed | "$PROGRAM" raced batch > counts
expect "$(grep -c ': 0 out, 0 in' counts)" 0
