#!/bin/sh
# Runs the built program, $PROGRAM, in an empty folder.
set -eu

"$PROGRAM" | grep -q '262144 slots in 1024 clusters'
"$PROGRAM" --help | grep -q usage
