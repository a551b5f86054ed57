#!/bin/sh
# Runs the built program, $PROGRAM, in an empty folder.
set -eu

printf '0 0\n40 0\n40 30\n0 30\n' > field
"$PROGRAM" field | grep -q "Total  1200"
