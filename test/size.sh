#!/bin/sh
# Times the built program on stations far larger than a real one.
set -e

timed() {
  start=$(date +%s)
  "$PROGRAM" "$1.txt" --out "$1"
  echo "$1 took $(( $(date +%s) - start )) s"
}

# 1,000 machines, 200 of them vital, with 100 parts each out of 5,000 kinds.
awk 'BEGIN {
  for (s = 0; s < 100; s++) print "service S" s "\n  needs 8\n  " (s < 20 ? "vital" : "costs " s)
  for (a = 0; a < 500; a++) {
    print "assembly A" a
    for (p = 0; p < 10; p++) print "  2 x P" (a * 10 + p)
  }
  for (m = 0; m < 1000; m++) {
    print "machine M" m "\n  supplies 1 to S" (m % 100)
    for (a = 0; a < 10; a++) print "  1 x A" ((m * 7 + a * 53) % 500)
  }
  print "shelf Store"
  for (p = 0; p < 5000; p += 3) print "  4 x P" p
  for (p = 0; p < 5000; p += 10) print "substitute P" p "\n  replaces P" (p + 1)
}' > wide.txt
timed wide
[ "$(grep -c '^REPAIR CARD' wide/cards.txt)" = 200 ]

# Assemblies nested 100,000 deep, above 60 levels that each double the routes to one nut.
awk 'BEGIN {
  print "service Water\n  vital\n  needs 1\nmachine Pump\n  supplies 1 to Water\n  1 x A0"
  for (a = 0; a < 100000; a++) print "assembly A" a "\n  1 x A" (a + 1)
  for (; a < 100060; a++) {
    print "assembly A" a "\n  1 x A" (a + 1) "\n  1 x B" a
    print "assembly B" a "\n  1 x A" (a + 1)
  }
  print "assembly A" a "\n  1 x Nut"
}' > deep.txt
timed deep
grep -q '^Nut - fitted: 1152921504606846976 ' deep/cards.txt

# 1,000 machines, of which 16 vital ones hold each of 500 wanted parts, and any 8 of those can be
# spared. Each part can replace the one before it. The ordinary machines have three parts each.
awk 'BEGIN {
  print "service Water\n  vital\n  needs 1\nservice Power\n  vital\n  needs 8"
  print "machine Pump\n  supplies 1 to Water\n  1000 x Kit\nassembly Kit"
  for (p = 0; p < 500; p++) print "  1 x P" p
  for (p = 1; p < 500; p++) print "substitute P" p "\n  replaces P" (p - 1)
  for (m = 0; m < 16; m++) {
    print "machine G" m "\n  supplies 1 to Power"
    for (p = 0; p < 500; p++) print "  " (1 + (p * p + m * m * p + m * 7) % 101 % 9) " x P" p
  }
  for (m = 0; m < 983; m++) {
    print "machine M" m
    for (p = 0; p < 3; p++) print "  1 x P" ((m * 3 + p) % 500)
  }
}' > repair.txt

planned() {
  printf 'repair Pump\n  %s x Kit\n%s\n' "$1" "$2" > jobs.txt
  start=$(date +%s)
  "$PROGRAM" repair.txt --repair jobs.txt > plan.txt 2> warnings.txt
  took=$(( $(date +%s) - start ))
  echo "a repair with $1 of each part${2:+ and a named donor} took $took s"
  [ "$took" -le 20 ]
  [ "$(grep -c 'M[0-9]* supplies no service' warnings.txt)" = 983 ]
}

# These vital donors were found by a separate program that tried every set.
planned 40
[ "$(grep -o 'G[0-9][0-9]*' plan.txt | sort -u | tr '\n' ' ')" = 'G13 G14 G2 G3 G6 G7 G9 ' ]
[ "$(awk '$2 == "take" { total += $3 } END { print total }' plan.txt)" = 20000 ]
[ "$(awk 'length > 78' plan.txt)" = "" ]

# G0 isn't among the usual donors, but is stopped if it's named.
planned 40 '  borrow from G0'
grep -q 'take [0-9]* from G0$' plan.txt
[ "$(awk '$2 == "take" { total += $3 } END { print total }' plan.txt)" = 20000 ]

# All 16 together would have enough, so the safe sets have to be searched.
planned 60
grep -q 'CANNOT BE FINISHED' plan.txt
[ "$(grep -c 'to be had' plan.txt)" = 500 ]

# The sets are searched with the named machine and then without it, and the page is the same.
mv plan.txt unnamed.txt
planned 60 '  borrow from G0'
diff unnamed.txt plan.txt
