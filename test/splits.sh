#!/bin/sh
# Runs the built program, $PROGRAM, with splits of a large tract, and with a great many splits.
set -eu

# areas OPTIONS... surveys `tract`, and prints the parcels' areas in order.
areas() {
  timeout 60 "$PROGRAM" tract -o plat.svg "$@" > table
  awk '$1 ~ /^[0-9]+$/ { print $2 }' table
}

# A street leaves two blocks of 3,000 by 1,495. At this density, each is one parcel.
printf '0 0\n3000 0\n3000 3000\n0 3000\n' > tract
echo '0 1495 3000 1505' > roads
areas --roads roads --density 0.00001 --min-area 1495 \
  --split 2:x=1 --split 1:x=1000 --split 2:x=2999 > found
printf '%s\n' 1495000 2988505 1495 1495 4483505 | cmp - found

# Among thousands of parcels, one gives way to two with the same total, and the rest keep their areas.
areas --min-area 100 > before
"$PROGRAM" tract --min-area 100 --courses > courses
middle=$(awk -F '[(,]' '
  /^Parcel / { is_wanted = $1 == "Parcel 2000" }
  is_wanted && /^\(/ { sum += $2; corners++ }
  END { print int(sum / corners) }
' courses)
areas --min-area 100 --split "2000:x=$middle" > after
diff before after | awk '
  $1 == "<" { gone++; area += $2 }
  $1 == ">" { made++; area -= $2 }
  END { exit gone != 1 || made != 2 || area != 0 }
'

# 999 cuts leave 1,000 lots of 3 by 10, at the far end of the coordinates.
printf '%s\n' '-1000000000 0' '-999997000 0' '-999997000 10' '-1000000000 10' > tract
cuts=$(awk 'BEGIN { for (k = 1; k < 1000; k++) printf "--split %d:x=%d\n", k, 3 * k - 1000000000 }')
areas --density 0.00001 --min-area 30 $cuts > found
awk 'BEGIN { for (k = 0; k < 1000; k++) print 30 }' | cmp - found

# The heading lists them all, in order.
grep -o '[0-9]*:x=-[0-9]*' plat.svg | sed 's/^/--split /' > listed
echo "$cuts" | cmp - listed
