#!/bin/sh
# Runs README.md's example on the built program, $PROGRAM, which has to print just what's shown.
set -eu
readme=$(dirname "$0")/../README.md

fenced() { sed -n '/^```'"$1"'$/,/^```$/p' "$readme" | grep -v '^```'; }

mkdir tmp
ln -s "$PROGRAM" tmp/main
fenced sh > example
sh example > out
fenced text | diff - out
