#!/bin/sh
# Cuts fifty requests from a 12 km hole, first in one piece and then in very many.
set -eu

heading='Depth|Rock|Fractures|Missing|Description'

# Each request has room for up to 12 million specimens, and keeps a thousand.
awk 'BEGIN {
  print "Test,Length,Count,Rock,From,To"
  for (request = 0; request < 50; request++) print "Disc,1,1000,,,"
}' > order.csv

printf 'Scale: 12000 m per row\n%s\n0    |SST |         |       |\n' "$heading" > unbroken
"$PROGRAM" unbroken --order order.csv > out 2> err
test ! -s err
grep -qx '50,000 specimens' out
test "$(tail -n 1 out | tr -s ' ')" = 'Disc-50000 49.999 50.000 1 SST'

# The rock changes every 50 mm, and each bed gives ten specimens.
awk -v heading="$heading" 'BEGIN {
  print "Scale: 50 mm per row"
  print heading
  for (row = 0; row < 240000; row++) {
    printf "%5s|%s |         |       |\n", row ? "" : "0", row % 2 ? "SHL" : "SST"
  }
}' > bedded

"$PROGRAM" bedded --order order.csv --kerf 4 > out 2> err
test ! -s err
grep -qx '50,000 specimens, allowing 4 mm for each saw cut' out
test "$(tail -n 1 out | tr -s ' ')" = 'Disc-50000 249.995 249.996 1 SHL'
