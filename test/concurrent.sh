#!/bin/sh
# Runs several copies of the built program, $PROGRAM, on one store at the same time.
set -eu

"$PROGRAM" db init --crowded-at 10
printf 'add-node\nadd-node\n' | "$PROGRAM" db batch > /dev/null

writers=
for writer in a b c d; do
  for _ in 1 2 3 4 5 6 7 8 9 10; do
    "$PROGRAM" db add-edge 1 "$writer" 2
    "$PROGRAM" db check > /dev/null
  done > "numbers.$writer" &
  writers="$writers $!"
done
for writer in $writers; do wait "$writer"; done

test "$(sort -u numbers.* | wc -l)" -eq 40
test "$("$PROGRAM" db counts 2)" = "node 2: 0 out, 40 in, regrouped"

# One command's answer can feed a batch on the same store.
"$PROGRAM" db neighbors 1 --type a | awk '/^out/ { print "delete-edge", $6 }' |
  "$PROGRAM" db batch > /dev/null
test "$("$PROGRAM" db check)" = "ok: 2 nodes, 30 edges, 6 groups"

# flock keeps commands out, and they then go in the order that they came. Each sleep lets one queue.
"$PROGRAM" queued init
"$PROGRAM" queued add-node > /dev/null
flock queued sh -c 'touch locked; sleep 4; test ! -s first' &
holder=$!
until [ -e locked ]; do sleep 0.05; done
"$PROGRAM" queued counts 1 > first &
sleep 1
"$PROGRAM" queued add-edge 1 a 1 > /dev/null &
sleep 1
test "$("$PROGRAM" queued counts 1)" = "node 1: 1 out, 1 in, mixed"
wait "$holder"
wait
test "$(cat first)" = "node 1: 0 out, 0 in, mixed"
