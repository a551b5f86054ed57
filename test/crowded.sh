#!/bin/sh
# Has the built program, $PROGRAM, draw tracts that have many lines in each pixel. That takes a few
# seconds, but would take minutes if the time grew with the square of the number of lines.
set -eu

# check NAME surveys the outline in the file `tract` as one parcel.
check() {
  timeout 40 "$PROGRAM" tract -o plat.svg --density 0.000001 > table || {
    echo "$1: exit code $?, where 124 means that it took over 40 seconds"
    exit 1
  }
}

awk 'BEGIN {
  print "0 0"
  for (x = 0; x < 45000; x += 3) print x, 90 "\n" x + 2, 90 "\n" x + 2, 1 "\n" x + 3, 1
  print "45000 0"
}' > tract
check 'a comb of 15,000 teeth'
