#!/bin/sh
# Has the built program, $PROGRAM, refuse the longest outline that lies along one grid line. Walking
# it a unit at a time would take several seconds.
set -eu

printf '%s\n' '-1000000000 0' '1000000000 0' '5 0' '0 0' > tract
awk '{ print $2, $1 }' tract > turned
for outline in tract turned; do
  code=0
  timeout 3 "$PROGRAM" "$outline" > table 2> message || code=$?
  [ "$code" = 1 ] && [ ! -s table ] && grep -q 'touches itself' message || {
    echo "$outline: exit code $code, where 124 means that it took over 3 seconds"
    exit 1
  }
done
