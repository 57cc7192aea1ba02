#!/bin/sh
# Runs test/syncs.sh at full size, which can take a minute. $PROGRAM is the built program.
set -eu
here=$(cd "$(dirname "$0")" && pwd)
PROGRAM=$(realpath "${PROGRAM:-$here/../tmp/main}")
scratch=$(mktemp -d)
trap 'rm -rf "$scratch"' EXIT
cd "$scratch"
JOBS=12000 PROGRAM=$PROGRAM "$here/../test/syncs.sh"
