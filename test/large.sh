#!/bin/sh
# Runs a full shelf through the finest steps: 30 solvents, and outlines of 24 corners.
set -e

awk 'function point(name, polar, hydrogen) {
  polar = sprintf("%.2f", polar)
  hydrogen = sprintf("%.2f", hydrogen)
  printf "%s %.2f %s %s\n", name, 100 - polar - hydrogen, polar, hydrogen
}
function ring(polar, hydrogen, radius,   i, angle) {
  for (i = 0; i < 24; i++) {
    angle = i * 6.2832 / 24
    point("", polar + radius * cos(angle), hydrogen + radius * sin(angle))
  }
}
BEGIN {
  print "[solvents]"
  for (n = 1; n <= 30; n++) point("Solvent " n, n * 17.31 % 45, n * 29.77 % 55)
  print "[varnish]"
  ring(22, 25, 20)
  print "[paint]"
  ring(38, 35, 12)
}' > study

"$PROGRAM" study --margin 2 --step 1 --top 1000 > out

# There are 30 neat solvents, 435 pairs in 99 ratios, and 4,060 triples in 4,851.
grep -q '^Tried 19,738,155 blends' out

# Each outline is one line, however long.
grep -Eq '^Varnish outline, 24 corners:( \([0-9. ]+\)){24}$' out
grep -Eq '^Paint outline, 24 corners:( \([0-9. ]+\)){24}$' out

sed '1,/^Rank/d' out | awk '{ print $3 }' > clearances
test "$(wc -l < clearances)" -eq 1000
LC_ALL=C sort -c -s -r -n clearances

# The best blends crowd out millions, and a list that isn't full has been through them all.
timeout 60 "$PROGRAM" study --margin 2 --step 1 --spacing 5 --top 1000 > out
grep -q 'more than 5 apart, most clearance first (41 of 13,849,506):$' out

# Nor may a long list of patches, or of candidates, be compared one by one with every blend.
awk 'BEGIN {
  print "[patches]"
  for (n = 0; n < 10000; n++) {
    printf "%d%% Solvent %d + %d%% Solvent %d\n", n % 99 + 1, n % 13 + 1, 99 - n % 99, n % 17 + 14
  }
}' >> study
timeout 60 "$PROGRAM" study --margin 2 --step 2 --spacing 0.05 --top 100000 --batch 500 > out
test "$(sed '1,/^Patches already made/d; /^$/,$d' out | wc -l)" -eq 10001
sed '1,/^ *Rank/d; /^$/,$d' out > list
test "$(wc -l < list)" -eq 100000

# Each has its row of amounts, under the same rank in a column as wide, and 1% is 5 ml.
awk '{
  printf "%s", substr($0, 1, 7)
  for (i = 7; i <= NF; i++) printf " %s", ($i ~ /%$/ ? $i * 5 ".0 ml" : $i)
  print ""
}' list > expected
sed '1,/^  Rank  Measure out$/d' out | cmp - expected
