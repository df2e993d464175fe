# Two-carrier clearance map

Helps a frequency coordinator add two transmitters to a crowded site. It draws the plane of
candidate pairs, with the first frequency across and the second down, and prints the best pairs.

A pair is **clean** when no product m·f1 + n·f2, with |m| + |n| from 1 to 5, falls within the guard
of an existing carrier. Its **margin** is the distance from its nearest product to a guard. Clean
pairs go from dark blue to white as the margin grows. Dirty ones show the lowest order that hits,
from yellow for the first through orange and red to plum for the fifth.

Clean means no more than that. It doesn't cover mixes of a new transmitter with an existing carrier,
or what the two new ones do to each other through their spacing or their harmonics.

## Running it

    stet release -o out/clearance
    out/clearance examples/hilltop.txt --first 151000:157000:25 --second 156000:162000:25 --best 3 -o out/map.svg

That prints:

    Clean pairs: 39921 of 58081
    Dirty at order 1: 7014
    Dirty at order 2: 2268
    Dirty at order 3: 4258
    Dirty at order 4: 2331
    Dirty at order 5: 2289

    Best  f1 kHz  f2 kHz  Margin kHz
       1  153200  160150         665
       2  153200  160175         665
       3  153200  160200         665

- Everything is in whole kHz. Each line of the file has a carrier and the guard on **each side** of
  it, as in `153890 25`. A `#` starts a comment. The last line needn't be ended, so **a list that
  was cut short can't be told from a whole one**. One that stops at `153890 2` has a narrower guard.
- `--first` and `--second` are the candidate bands, as `LOW:HIGH:STEP`.
- `-o` names the picture. A `.svg` is a chart with axes and a legend. It marks the first ten listed
  pairs, with a ring for the first and dots for the rest, and a mark can cover the cells next to it.
  A `.ppm` is just one pixel for each pair, with no marks, and suits planes of more than a million
  or so.
- `--best` is how many pairs to list, which is 10 by default. The widest margins come first.
- `--max-pairs` is the most pairs that the plane may have, which is 25000000 by default. A larger
  plane is refused at once, and nothing is saved.

It exits with 2 for bad input or too many pairs, and 3 if it can't write.

Time and memory grow with the number of pairs. A million take about half a second and 40 to 60 MB.
At the limit, a plane of 5000 by 5000 takes about 13 seconds and 1.4 GB, and its PPM is 75 MB. Its
SVG can be over 300 MB. Against 10,000 carriers it takes about 30 seconds, and a plane of 1 by
25000000 needs up to 2.6 GB. If you raise the limit beyond your memory, the run saves nothing and
exits with 102, unless the system kills it first.

## What's proved

These hold for any list and any bands, whenever the run gets that far. That it does isn't proved,
since a plane can be too large for memory.

**The list of carriers.** Each line that isn't blank or just a comment gives a carrier with that
line's two numbers, and there are no other carriers. A list is accepted exactly when it has such a
line, each of those has just a frequency and a guard that are in range, and no comment has an
unusual line break. The proof starts from the file's text.

**The limit.** A run is refused for its size exactly when its first candidates times its second
candidates are more than `--max-pairs`, however large they are. Such a plane is never worked out,
and nothing is saved.

**The verdicts.**
- A pair is clean exactly when no product up to fifth order falls within a guard.
- The verdict for (a, b) is the verdict for (b, a), with the same margin or order.
- A dirty pair's order is the smallest that hits, and a clean pair's margin is exact.
- The plane has every candidate pair, and each place in it holds that pair's verdict.

**The counts.** The six lines of counts give the plane's clean pairs, and its dirty pairs of each
order, and those add up to all its pairs.

**The best pairs.** This is proved of the chosen list, and not of the table that shows it.
- Each is clean, comes from the two bands, and has two different frequencies and its exact margin.
- The widest margin comes first. Ties go to the lower f1, and then to the lower f2.
- No pair is listed twice, either way round. The higher frequency only comes first if the bands
  don't have that pair the other way round.
- Any other clean pair of two different candidates is only left out if the list is full of pairs
  that come before it.

**The picture.**
- A PPM has the right header and size. Each pixel has the colour of its own pair's verdict, with the
  first frequency across and the second down.
- In a PPM, a dirty pair never has a clean pair's colour, each order has its own, and a wider margin
  is never darker. This rests on tables of colours, which are checked whenever the program is built.
- Either kind of picture is only saved once the system has said that its file isn't the list of
  carriers, and nothing else is saved.

## What's only tested

- Reading the options and the file, passing them on to the proved parts, and saving and printing
  what those make. Whole runs are compared with a slow model of the spec, on generated sites.
- The table of best pairs, the exit codes and the messages, including a bad line's number.
- That a run which is allowed prints and saves the same whatever the limit is, that one which is
  refused prints nothing on standard output, and that the limit is 25000000 by default.
- Which unusual line breaks are refused in a comment.
- The actual colours, and that the shade does brighten with the margin.
- All of the SVG, including that it marks just the first ten listed pairs. Tests read back its
  cells, axis labels, marks, swatches and scale, and check where each one is on the page, and that
  no number runs off its sides. They don't render it.
