#!/bin/sh
# Gives the built program, $PROGRAM, an outline in every way that a shell can, and asks it to save
# the plat under each of that file's names. It has to refuse, and to accept any other file.
set -eu

printf '0 0\n40 0\n40 30\n0 30\n' > original
failures=0

# attempt CODE INPUT OUT runs a command that reads `field`, and checks its exit code and the file.
attempt() {
  rm -f field soft hard other
  cp original field
  ln -s field soft
  ln field hard
  tr 4 5 < field > other

  code=0
  eval "$2 -o $3" > table 2> message || code=$?
  if [ "$code" != "$1" ] || ! cmp -s original field; then
    echo "$2 -o $3: exit code $code, and the outline starts with $(head -c 4 field)"
    failures=$((failures + 1))
  fi
}

for input in \
  '"$PROGRAM" field' \
  '"$PROGRAM" soft' \
  '"$PROGRAM" - < field' \
  '"$PROGRAM" - <> field' \
  '"$PROGRAM" /dev/stdin < field' \
  'cat field | "$PROGRAM" -' \
  'cat field | "$PROGRAM" /dev/stdin'
do
  for out in field ./field '"$PWD/field"' soft hard; do attempt 2 "$input" "$out"; done
  for out in other new.svg /dev/null; do attempt 0 "$input" "$out"; done
done

[ "$failures" = 0 ]
