# Two-carrier clearance map

Helps a frequency coordinator add two transmitters to a crowded site. It draws the plane of
candidate pairs, with the first frequency across and the second down, and prints the best pairs.

A pair is **clean** when no product m·f1 + n·f2, with |m| + |n| from 1 to 5, falls within the guard
of an existing carrier. Its **margin** is the distance from its nearest product to a guard. Clean
pairs go from dark blue to white as the margin grows. Dirty ones show the lowest order that hits,
from yellow for the first through orange and red to plum for the fifth.

## Running it

    stet release -o out/clearance
    out/clearance examples/hilltop.txt --first 151000:157000:25 --second 156000:162000:25 --best 3 -o out/map.svg

That prints:

    Clean pairs: 39921 of 58081
    Dirty at order 1: 7014
    Dirty at order 2: 2268
    Dirty at order 3: 4258
    Dirty at order 4: 2331
    Dirty at order 5: 2289

    Best  f1 kHz  f2 kHz  Margin kHz
       1  153200  160150         665
       2  153200  160175         665
       3  153200  160200         665

- Everything is in whole kHz. Each line of the file has a carrier and the guard on **each side** of
  it, as in `153890 25`. A `#` starts a comment.
- `--first` and `--second` are the candidate bands, as `LOW:HIGH:STEP`.
- `-o` names the picture. A `.svg` is a chart with axes, a legend and the best pairs marked. A
  `.ppm` is just one pixel for each pair, and suits planes of more than a million or so.
- `--best` is how many pairs to list, which is 10 by default. The widest margins come first.

It exits with 2 for bad input, and 3 if it can't write. A million pairs take about half a second
and 40 MB, and both grow with the number of pairs. There's no limit on that number, so a plane
that's too large runs out of memory, and saves nothing.

## What's proved

For any carriers, once they've been read, and any bands:
- A pair is clean exactly when no product up to fifth order falls within a guard.
- The verdict for (a, b) is the verdict for (b, a), with the same margin or order.
- A dirty pair's order is the smallest that hits, and a clean pair's margin is exact.
- The plane has every candidate pair, and each place in it holds that pair's verdict.
- Each pair that's chosen as best is clean, comes from the two bands and has two different
  frequencies. They're in order of margin, and no eligible pair with a wider margin is passed over.

## What's only tested

- Reading the carriers and the options, counting the pairs, and printing.
- Which pairs are eligible to be best, which is all but shared frequencies and mirror images, the
  order of ties, and that none is listed twice.
- The colours, and writing the plane as a PPM or an SVG.
