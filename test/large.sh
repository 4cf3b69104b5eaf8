#!/bin/sh
# Reads a 12 km hole, as deep as any that's been drilled, drawn at 10 mm a row on 24,000 pages.
set -eu

# Each half-meter page has a fractured row and a missing one, in a single rock.
awk 'BEGIN {
  for (page = 0; page < 24000; page++) {
    print "Depth    |Rock|Fractures|Missing|Description"
    for (row = 0; row < 50; row++) {
      printf "%9.2f|%s|%9s|%7s|%s\n", page / 2 + row / 100, page % 2 ? "::::" : "----",
        row == 25 ? "/" : "", row == 49 ? "X" : "", row == 0 ? "* Bed " page : ""
    }
  }
}' > log

"$PROGRAM" log --length 100 > out 2> err
test ! -s err
test "$(grep -c ' Bed ' out)" = 24000
test "$(grep -c 'missing core' out)" = 24000
grep -qx '96,000 specimens of 100 mm' out
test "$(tail -n 1 out | tr -s ' ')" = '96000 11999.860 11999.960 ::::'

# Now the descriptions fill the strip, in one run. A note at the top of the second bed slips every
# later one by a layer, and the only spare is the last, 12 km down.
awk -F'|' -v OFS='|' '
  $5 == "* Bed 1" { $5 = "* Note"; print; next }
  $5 ~ /Bed/ { bed = substr($5, 7) + 0; if (bed > 0) $5 = "* Bed " bed - 1 }
  $5 == "" { $5 = $1 == " 11999.51" ? "* Bed 23999" : "x" }
  { print }
' log > slipped

"$PROGRAM" slipped > out 2> err
test "$(grep -c '(?)' out)" = 24000
test "$(grep -c 'warning' err)" = 24000

# Now each page begins with the last row of the one before, and has no other label.
awk -F'|' -v OFS='|' '
  /^Depth/ { print "Scale: 10 mm per row"; print; if (last) print last; next }
  { last = $0; if (NR > 2) $1 = "         "; print }
' log > repeated

"$PROGRAM" log --length 100 > plain
"$PROGRAM" repeated --skip-repeats --length 100 > out 2> err
test ! -s err
cmp plain out
