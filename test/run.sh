#!/bin/sh
# Tries the built program, $PROGRAM, on real files. It runs in an empty folder.
set -eu

"$PROGRAM" db init
test "$("$PROGRAM" db add-node)" = 1
test "$("$PROGRAM" db counts 1)" = "node 1: 0 out, 0 in, mixed"
