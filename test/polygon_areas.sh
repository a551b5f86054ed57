#!/bin/sh
# Runs the built program, $PROGRAM, on large and awkward tracts, and works out each polygon's
# shoelace area from the saved plat.
set -eu

# check AREA MIN_AREA OPTIONS... surveys the outline in the file `tract`.
check() {
  area=$1 min_area=$2
  shift 2
  "$PROGRAM" tract -o plat.svg --min-area "$min_area" "$@" > table

  awk -F '"' '$2 == "parcel" {
    n = split($6, xy, /[ ,]/)
    sum = 0
    for (i = 1; i < n; i += 2) {
      j = (i + 2) % n
      sum += xy[j] * xy[i + 1] - xy[i] * xy[j + 1]
    }
    printf "%d %.1f\n", ++number, sum / 2
  }' plat.svg > drawn
  awk '$1 ~ /^[0-9]+$/ { printf "%d %.1f\n", $1, $2 }' table > listed
  cmp drawn listed

  awk -v area="$area" -v least="$min_area" '
    $2 < least { print "parcel " $1 " is a sliver"; exit 1 }
    { total += $2 }
    END { if (total != area) { print "the areas add up to " total ", not " area; exit 1 } }
  ' drawn
}

printf '0 0\n4000 0\n4000 3000\n1000 3000\n1000 4000\n0 4000\n' > tract
check 13000000 700 --seed 7
check 13000000 1 --density 0.005

printf '0 0\n300 0\n300 200\n0 200\n' > tract
check 60000 25 --density 10000
check 60000 1 --density 40 --stepped

printf '0 0\n1 0\n1 1\n0 1\n' > tract
check 1 1

# A strip one unit wide, at the far end of the coordinates.
printf '999900000 -1000000000\n1000000000 -1000000000\n' > tract
printf '1000000000 -999999999\n999900000 -999999999\n' >> tract
check 100000 30

# A comb with 200 teeth, which cut the cells into many pieces.
awk 'BEGIN {
  print "0 0"
  for (x = 0; x < 600; x += 3) print x, 90 "\n" x + 2, 90 "\n" x + 2, 1 "\n" x + 3, 1
  print "600 0"
}' > tract
check 36200 200 --density 20
