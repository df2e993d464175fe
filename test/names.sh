#!/bin/sh
# One frequency has 200,000 different names, each on two lines. --hits shows each once, in order.
set -eu

awk 'BEGIN { print 1100, 5; for (i = 0; i < 400000; i++) print 1000, 5, "unit", i % 200000 }' > site

started=$(date +%s)
"$PROGRAM" site --first 1205:1205:1 --second 5000:5000:1 --mixes 3 --hits -o map.ppm > out
[ $(($(date +%s) - started)) -lt 30 ]

awk 'BEGIN {
  printf "2*1100 - 1205 gives 995, on 1000 (unit 0"
  for (i = 1; i < 200000; i++) printf ", unit %d", i
  print ")"
}' > expected
tail -n 1 out | cmp - expected
