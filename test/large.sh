#!/bin/sh
# Maps 4 million pairs against 10,000 carriers, and checks the best pairs by brute force.
set -eu

awk 'BEGIN { for (i = 1; i <= 10000; i++) print (i * i * 7919) % 1999993 + 1, i % 4 }' > site
bands="--first 150000:151999:1 --second 160000:161999:1"

"$PROGRAM" site $bands --best 20 -o map.ppm > ppm.out
[ "$(wc -c < map.ppm)" -eq $((17 + 2000 * 2000 * 3)) ]

"$PROGRAM" site $bands --best 20 -o map.svg > svg.out
[ "$(tail -n 1 map.svg)" = "</svg>" ]
cmp ppm.out svg.out

awk '
  function abs(x) { return x < 0 ? -x : x }
  NR == FNR { frequency[NR] = $1; guard[NR] = $2; carriers = NR; next }
  $1 ~ /^[0-9]+$/ {
    margin = 1e9
    for (m = -5; m <= 5; m++) for (n = -5; n <= 5; n++) {
      if (abs(m) + abs(n) < 1 || abs(m) + abs(n) > 5) continue
      for (c = 1; c <= carriers; c++) {
        gap = abs(m * $2 + n * $3 - frequency[c]) - guard[c]
        if (gap < margin) margin = gap
      }
    }
    if (margin < 1 || margin != $4) { print "the margin is really " margin ": " $0; exit 1 }
    checked++
  }
  END { if (checked != 20) { print "only " checked + 0 " pairs passed"; exit 1 } }
' site ppm.out
