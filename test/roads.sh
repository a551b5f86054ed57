#!/bin/sh
# Runs the built program, $PROGRAM, on large and awkward roads.
set -eu

# check ROAD_AREA FRONTAGE MIN_FRONTAGE OPTIONS... surveys `tract` with `roads`. The two totals were
# worked out by hand.
check() {
  road=$1 frontage=$2 least=$3
  shift 3
  timeout 60 "$PROGRAM" tract --roads roads -o plat.svg --min-frontage "$least" "$@" > table

  awk -v road="$road" -v frontage="$frontage" -v least="$least" '
    $1 ~ /^[0-9]+$/ { land += $2; fronts += $4; if ($4 < least) short++ }
    $1 == "Road" { paved = $2 }
    $1 == "Total" { total = $2 }
    END { exit short || paved != road || fronts != frontage || land + paved != total }
  ' table || { echo "wrong table, for $road of road and $frontage of frontage"; exit 1; }
}

printf '0 0\n3000 0\n3000 3000\n0 3000\n' > tract

# 15 streets each way, which leave 225 blocks of 190 by 190.
awk 'BEGIN { for (i = 0; i < 3000; i += 200) print i, 0, i + 10, 3000 "\n" 0, i, 3000, i + 10 }' > roads
check 877500 165300 30

# Painting these one at a time would take hours.
awk 'BEGIN { for (i = 0; i < 200000; i++) print -1000000000, -1000000000 + i, 1000000000, 1500 - i % 50 }' > roads
check 4500000 3000 20

# A quarter of a million cells share one short frontage.
printf '0 0\n500 0\n500 500\n0 500\n' > tract
echo '0 -1 3 0' > roads
check 0 3 1 --density 10000

# 10,000 dead ends, at the far end of the coordinates.
printf '999970000 -1000000000\n1000000000 -1000000000\n' > tract
printf '1000000000 -999999990\n999970000 -999999990\n' >> tract
awk 'BEGIN { for (x = 999970001; x < 1000000000; x += 3) print x, -1000000000, x + 1, -999999995 }' > roads
check 50000 110000 5
