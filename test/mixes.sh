#!/bin/sh
# A million pairs against 100 carriers take under half a minute with --mixes, whatever their shape.
set -eu

awk 'BEGIN { for (i = 1; i <= 100; i++) print 140000 + (i * i * 7919) % 29989, i % 4 }' > site

# Maps two bands, and checks that each of the ten listed pairs has as many lines as hits.
map() {
  started=$(date +%s)
  "$PROGRAM" site --first "$1" --second "$2" --mixes 2 --hits -o map.svg > out
  [ $(($(date +%s) - started)) -lt 30 ]
  grep -q '^Clean pairs: [0-9]* of 1000000$' out

  awk '
    $1 ~ /^[0-9]+$/ && NF == 6 { twos[$1] = $5; threes[$1] = $6 }
    /^Hits of/ { pair++ }
    /^2\*/ { twos[pair]--; next }
    / \+ / { threes[pair]-- }
    END {
      if (pair != 10) { print "only " pair + 0 " pairs were listed"; exit 1 }
      for (i = 1; i <= 10; i++) if (twos[i] || threes[i]) { print "pair " i " disagrees"; exit 1 }
    }
  ' out
}

map 150000:150999:1 160000:160999:1

# Swapping the bands changes none of the eight counts.
map 150001:150001:1 1:1000000:1
head -n 8 out > tall
map 1:1000000:1 150001:150001:1
head -n 8 out | cmp - tall

# Sums only land on a site whose carriers are spread widely.
awk 'BEGIN { for (i = 1; i <= 100; i++) print 1000 + (i * i * 7919) % 499979, 20 }' > site
map 150000:150999:1 160000:160999:1
grep -q ' + [0-9]* gives ' out
