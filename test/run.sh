#!/bin/sh
# Runs the built program, $PROGRAM, in an empty folder.
set -eu

"$PROGRAM" --seed 1 > first
"$PROGRAM" --seed 1 > second
cmp first second
grep -qF '(I)' first
