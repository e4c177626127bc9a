#!/bin/sh
# Tries the built program, $PROGRAM, on a map that this machine's kernel wrote.
set -eu

cat /proc/self/smaps > map
"$PROGRAM" map | grep -q ' mappings$'
