#!/bin/sh
# Runs the built program, $PROGRAM, on real files. It starts in an empty folder.
set -e
example=$(dirname "$0")/../example

expect_exit() {
  expected=$1
  shift
  code=0
  "$@" || code=$?
  [ "$code" = "$expected" ] || { echo "$*: expected exit code $expected, but got $code"; exit 1; }
}

for folder in papers new/papers/. ./. "$PWD/whole/./."; do
  "$PROGRAM" "$example/station.txt" --out "$folder"
  for name in cards.txt tags.txt no-fallback.txt; do diff "$example/$name" "$folder/$name"; done
done

# A station file can come through a pipe.
cat "$example/station.txt" | "$PROGRAM" /dev/stdin > printed
grep -q 'PARTS WITH NO FALLBACK' printed

# The station file isn't overwritten, even when it's named through a link.
cp "$example/station.txt" papers/cards.txt
ln -s papers/cards.txt link.txt
expect_exit 2 "$PROGRAM" link.txt --out papers
expect_exit 2 "$PROGRAM" link.txt --out papers/.
diff "$example/station.txt" papers/cards.txt

printf 'station \377\n' > latin1.txt
expect_exit 2 "$PROGRAM" latin1.txt

if [ -c /dev/full ]; then expect_exit 3 "$PROGRAM" "$example/station.txt" > /dev/full; fi
