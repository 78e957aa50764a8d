#!/bin/sh
# Times the built program on stations far larger than a real one.
set -e

timed() {
  start=$(date +%s)
  "$PROGRAM" "$1.txt" --out "$1"
  echo "$1 took $(( $(date +%s) - start )) s"
}

# 1,000 machines, 200 of them vital, with 100 parts each out of 5,000 kinds.
awk 'BEGIN {
  for (s = 0; s < 100; s++) print "service S" s "\n  needs 8\n  " (s < 20 ? "vital" : "costs " s)
  for (a = 0; a < 500; a++) {
    print "assembly A" a
    for (p = 0; p < 10; p++) print "  2 x P" (a * 10 + p)
  }
  for (m = 0; m < 1000; m++) {
    print "machine M" m "\n  supplies 1 to S" (m % 100)
    for (a = 0; a < 10; a++) print "  1 x A" ((m * 7 + a * 53) % 500)
  }
  print "shelf Store"
  for (p = 0; p < 5000; p += 3) print "  4 x P" p
  for (p = 0; p < 5000; p += 10) print "substitute P" p "\n  replaces P" (p + 1)
}' > wide.txt
timed wide
[ "$(grep -c '^REPAIR CARD' wide/cards.txt)" = 200 ]

# Assemblies nested 100,000 deep, above 60 levels that each double the routes to one nut.
awk 'BEGIN {
  print "service Water\n  vital\n  needs 1\nmachine Pump\n  supplies 1 to Water\n  1 x A0"
  for (a = 0; a < 100000; a++) print "assembly A" a "\n  1 x A" (a + 1)
  for (; a < 100060; a++) {
    print "assembly A" a "\n  1 x A" (a + 1) "\n  1 x B" a
    print "assembly B" a "\n  1 x A" (a + 1)
  }
  print "assembly A" a "\n  1 x Nut"
}' > deep.txt
timed deep
grep -q '^Nut - fitted: 1152921504606846976 ' deep/cards.txt
