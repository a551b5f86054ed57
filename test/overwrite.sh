#!/bin/sh
# Gives the built program, $PROGRAM, an outline or a roads file in every way that a shell can, and
# asks it to save the plat under each of that file's names. It has to refuse, and to accept any
# other file.
set -eu

failures=0

# attempt CODE INPUT OUT runs a command that reads `given`, a copy of `original`, and checks its
# exit code and the file.
attempt() {
  rm -f given soft hard other
  cp original given
  ln -s given soft
  ln given hard
  tr 4 5 < given > other

  code=0
  eval "$2 -o $3" > table 2> message || code=$?
  if [ "$code" != "$1" ] || ! cmp -s original given; then
    echo "$2 -o $3: exit code $code, and the input starts with $(head -c 4 given)"
    failures=$((failures + 1))
  fi
}

# check INPUT... tries each command with each place to save the plat.
check() {
  for input in "$@"; do
    for out in given ./given '"$PWD/given"' soft hard; do attempt 2 "$input" "$out"; done
    for out in other new.svg /dev/null; do attempt 0 "$input" "$out"; done
  done
}

printf '0 0\n40 0\n40 30\n0 30\n' > field
cp field original
check \
  '"$PROGRAM" given' \
  '"$PROGRAM" soft' \
  '"$PROGRAM" - < given' \
  '"$PROGRAM" - <> given' \
  '"$PROGRAM" /dev/stdin < given' \
  'cat given | "$PROGRAM" -' \
  'cat given | "$PROGRAM" /dev/stdin'

# These roads are far more than a pipe holds at once.
awk 'BEGIN { for (i = 1; i <= 10000; i++) print -1000000000, -1000000000, 1000000000 - i, 0 }' > original
check \
  '"$PROGRAM" field --roads given' \
  'cat given | "$PROGRAM" field --roads /dev/stdin'

[ "$failures" = 0 ]
