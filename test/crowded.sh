#!/bin/sh
# Has the built program, $PROGRAM, draw tracts that have many lines in each pixel. That takes a few
# seconds, but would take minutes if the time grew with the square of the number of lines.
set -eu

failures=0

# check NAME surveys the outline in the file `tract` as one parcel, as it is and with x and y swapped.
check() {
  awk '{ print $2, $1 }' tract > turned
  for outline in tract turned; do
    timeout 40 "$PROGRAM" "$outline" -o plat.svg --density 0.000001 > table || {
      echo "$1 ($outline): exit code $?, where 124 means that it took over 40 seconds"
      failures=$((failures + 1))
    }
  done
}

awk 'BEGIN {
  print "0 0"
  for (x = 0; x < 45000; x += 3) print x, 90 "\n" x + 2, 90 "\n" x + 2, 1 "\n" x + 3, 1
  print "45000 0"
}' > tract
check 'a comb of 15,000 teeth'

awk 'BEGIN {
  print "0 0"
  for (x = 0; x < 30000; x++) {
    y = int(150 + 100 * sin(x / 90) + 3 * sin(x * x))
    print x, y "\n" x + 1, y
  }
  print "30000 0"
}' > tract
check 'a ragged river bank'

[ "$failures" = 0 ]
