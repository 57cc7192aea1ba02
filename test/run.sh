#!/bin/sh
# Tests the output and exit codes of the built program, $PROGRAM. It runs in an empty folder.
set -eu
here=$(dirname "$0")

"$PROGRAM" run "$here/../examples/claimed-twice.txt" > out
grep -v '^Network: ' out | diff "$here/claimed-twice.out" -

code=0
printf 'pairs \377\n' | "$PROGRAM" run - 2> err || code=$?
test "$code" = 2
grep -q "isn't UTF-8" err
