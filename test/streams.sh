#!/bin/sh
# Has the built program, $PROGRAM, send the plat to standard output under each of its names. The
# plat and the tables each have to arrive whole, with nothing else.
set -eu

printf '0 0\n40 0\n40 30\n0 30\n' > field
"$PROGRAM" field --courses -o wanted.svg > wanted.txt
ln -s /dev/stdout link
failures=0

# attempt REST runs a command that should leave the plat in plat.svg, and the tables in `tables`.
attempt() {
  rm -f plat.svg tables
  if ! eval "\"\$PROGRAM\" field --courses $1" || ! cmp wanted.svg plat.svg || ! cmp wanted.txt tables
  then
    echo "wrong with $1"
    failures=$((failures + 1))
  fi
}

for out in /dev/stdout /dev/fd/1 link; do
  for to in '> plat.svg' '>> plat.svg' '| cat > plat.svg'; do attempt "-o $out 2> tables $to"; done
done
attempt '-o plat.svg 2> tables > plat.svg'

# Otherwise the tables stay on standard output, even if both are thrown away.
attempt '-o plat.svg | cat > tables'
attempt '-o /dev/stderr 2> plat.svg > tables'
"$PROGRAM" field -o /dev/null > /dev/null 2> message
[ ! -s message ]

[ "$failures" = 0 ]
