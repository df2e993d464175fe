#!/bin/sh
# Maps the largest plane that's allowed by default, which takes about 1.4 GB.
set -eu

printf '152480 50\n153890 25\n155340 25\n' > site
"$PROGRAM" site --first 136000:160995:5 --second 400000:424995:5 -o map.ppm > out
grep -q '^Clean pairs: [0-9]* of 25000000$' out
[ "$(wc -c < map.ppm)" -eq $((17 + 5000 * 5000 * 3)) ]
