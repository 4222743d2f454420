#!/bin/sh
# Runs the built program, $PROGRAM, in an empty folder.
set -eu

"$PROGRAM" | grep -q allocated
"$PROGRAM" --help | grep -q usage
