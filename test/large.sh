#!/bin/sh
# Runs a full shelf through the finest steps: 30 solvents, and outlines of 24 corners.
set -e

awk 'function point(name, polar, hydrogen) {
  polar = sprintf("%.2f", polar)
  hydrogen = sprintf("%.2f", hydrogen)
  printf "%s %.2f %s %s\n", name, 100 - polar - hydrogen, polar, hydrogen
}
function ring(polar, hydrogen, radius,   i, angle) {
  for (i = 0; i < 24; i++) {
    angle = i * 6.2832 / 24
    point("", polar + radius * cos(angle), hydrogen + radius * sin(angle))
  }
}
BEGIN {
  print "[solvents]"
  for (n = 1; n <= 30; n++) point("Solvent " n, n * 17.31 % 45, n * 29.77 % 55)
  print "[varnish]"
  ring(22, 25, 20)
  print "[paint]"
  ring(38, 35, 12)
}' > study

"$PROGRAM" study --margin 2 --step 1 --top 1000 > out

# There are 30 neat solvents, 435 pairs in 99 ratios, and 4,060 triples in 4,851.
grep -q '^Tried 19,738,155 blends' out

# Each outline is one line, however long.
grep -Eq '^Varnish outline, 24 corners:( \([0-9. ]+\)){24}$' out
grep -Eq '^Paint outline, 24 corners:( \([0-9. ]+\)){24}$' out

sed '1,/^Rank/d' out | awk '{ print $3 }' > clearances
test "$(wc -l < clearances)" -eq 1000
LC_ALL=C sort -c -s -r -n clearances
