#!/bin/sh
# Plans a courtyard with 48 spots and a path of 40 legs, and then checks every speed up to 300 km/h.
set -eu

awk 'BEGIN {
  print "pole height=9 collar=7.5 diameter=0.1 weight=40"
  print "banner height=6 area=3 weight=2"
  print "rope stretch=0.1 at=1000 safe-load=5000 diameter=0.012 weight=0.5"
  print "wind banners=200 storm=300"
  print "sandbag weight=1000"
  for (i = 0; i < 48; i++) {
    radius = 6 + i % 5
    printf "anchor a%d %.2f,%.2f friction=0.%d\n", i, radius * cos(i), radius * sin(i), 3 + i % 4
  }
  printf "path width=1.5 headroom=2.5"
  for (i = 0; i <= 40; i++) printf " %.2f,%.2f", 2 * cos(i * 0.157), 2 * sin(i * 0.157)
  print ""
}' > site

"$PROGRAM" site > out
grep -q 'holds in gusts up to 300 km/h' out
grep -q 'Every rope clears the procession path' out

# Naming twelve spots leaves one set to try, of some 70 billion.
{ sed '/^path/d; s/^rope/rope max-count=12/' site; seq -f 'use a%g' 0 11; } > named
"$PROGRAM" named > out
test "$(grep -cE '^a([0-9]|1[01]) ' out)" = 12
