# Two-carrier clearance map

This command helps a frequency coordinator add two transmitters to a crowded site. Two signals mix
to make others, called products, and those can land on a neighbour. You list the site's existing
carriers, and give a band of candidate frequencies for each new transmitter. The command prints the
best pairs, and saves a picture of them all.

Each carrier has a **guard**, which is the room on each side of it that has to stay clear. A pair of
new frequencies, f1 and f2, is **clean** when no product m·f1 + n·f2, with |m| + |n| from 1 to 5,
falls within a guard. Its **margin** is the distance from its nearest product to a guard. Any other
pair is **dirty**, and its **order** is the lowest |m| + |n| that lands in one.

## Finding the best pairs

Build the command, and run it on the example site:

    stet release -o out/clearance
    out/clearance examples/hilltop.txt --first 151000:157000:25 --second 156000:162000:25 --best 3 -o out/map.svg

That prints:

    Clean pairs: 39921 of 58081
    Dirty at order 1: 7014
    Dirty at order 2: 2268
    Dirty at order 3: 4258
    Dirty at order 4: 2331
    Dirty at order 5: 2289

    Best  f1 kHz  f2 kHz  Margin kHz
       1  153200  160150         665
       2  153200  160175         665
       3  153200  160200         665

Every frequency, step and guard is in whole kHz.

- The file lists the existing carriers. Each line has a frequency and the guard on **each side** of
  it, as in `153890 25`. [The list of carriers](#the-list-of-carriers) says what else it may have.
- `--first` and `--second` are the bands for f1 and f2, as `LOW:HIGH:STEP`. The candidates are LOW,
  LOW + STEP and so on, and HIGH is one only if a step lands on it. All their pairs make the
  **plane**.
- `--best` is how many pairs to list, which is 10 by default. The widest margins come first, unless
  you give `--mixes`. Two equal frequencies may be clean, but are never listed.
- `-o` names the picture, which has to end in `.svg` or `.ppm`.

The picture shows the plane, with the first frequency across and the second down. Clean pairs go
from dark blue to white as the margin grows. Dirty ones show their order, from yellow for the first
through orange and red to plum for the fifth.

A `.svg` is a chart with axes and a legend. It marks the first ten listed pairs, with a ring for the
first and dots for the rest, and a mark can cover the cells next to it. A `.ppm` is just one pixel
for each pair, with no marks, and suits planes of more than a million pairs or so.

The command exits with 2 for bad input or too many pairs, and with 3 if it can't write.

### What "clean" doesn't cover

Clean means no more than it says above. It doesn't cover mixes of a new transmitter with an existing
carrier, or what the two new ones do to each other through their spacing or their harmonics.
`--mixes` leaves out the pairs that are on each other, and ranks the rest by their third-order mixes
with the existing carriers, both differences and sums.

**Mixes of other orders with existing carriers still aren't covered, and nor is an existing carrier
or its harmonic in a new frequency's guard.** Against a carrier `152480 5`, `--mixes 12` can list
152490 with no hits, and also 304960, which is that carrier's second harmonic.

## Ranking by mixes with the existing carriers

`--mixes GUARD` gives both new frequencies a guard of GUARD on each side, from 0 to 10^18 kHz. This
is the same run with a guard of 12:

    out/clearance examples/hilltop.txt --first 151000:157000:25 --second 156000:162000:25 --best 3 --mixes 12 -o out/map.svg

After the same six counts, that prints:

    Clean with a two-signal hit: 28985
    Clean with no hit: 0

    Best  f1 kHz  f2 kHz  Margin kHz  Two-signal  Three-signal
       1  156375  156400         275           0             1
       2  152200  160500         230           0             1
       3  152200  160525         230           0             1

A clean pair **clashes** if either frequency, times 1 to 5, is within the other's guard, edges
included. So two equal frequencies always clash. Such a pair stays clean, but is never listed. If
there are clean pairs and they all clash, the last line is `Every clean pair clashes.`

The other clean pairs are ranked by their **hits**. The fewest two-signal hits come first, since
those need only two transmitters on the air. Then come the fewest three-signal hits, and then the
widest margin.

- The transmitters are f1, f2 and the existing carriers. Lines with the same frequency are one
  transmitter, with the widest of their guards.
- A two-signal mix is 2A − B or 2A + B, and a three-signal mix is A + B − C or A + B + C, where A, B
  and C are different transmitters. A + B − C and B + A − C are one mix, and so is A + B + C in any
  order. A mix is taken without its sign.
- A hit is a mix within the guard of a transmitter that isn't in that mix, edges included. It only
  counts if f1 or f2 is in the mix, or is the one that's hit.
- One mix within two guards is two hits, and so are two mixes at one frequency.

Like the first six counts, the two new ones count places in the plane, so a pair may count both ways
round. A pair that clashes always counts in the first, and never in the second. The pairs in that
first count are grey in the picture, and every other keeps its colour, even if it has three-signal
hits.

### Seeing the hits

`--hits` needs `--mixes`, and says what each listed pair's hits are, or `none` if it has none:

    out/clearance examples/hilltop.txt --first 151000:157000:25 --second 156000:162000:25 --best 1 --mixes 12 --hits -o out/map.svg

After the table, that prints:

    Hits of 156375 and 156400:
    151325 (forestry) + 156400 + 462675 (business) gives 770400, on 770500 (public safety)

Two-signal hits come first, and are written as in `2*4625 (HF link) + 151725`. Each kind rises by
the frequency that's hit, and then by A, B and C. In a tie, the difference comes before the sum.
Frequencies that are added in a three-signal mix are in rising order.

A named carrier's frequency is followed by its name, whether it's in the mix or is the one that's
hit. The number after `gives` never has a name, and nor do f1 and f2. Where several lines have one
frequency, each of their different names is shown once, in the list's order, as in
`152480 (paging, hospital)`.

## The list of carriers

Each carrier's line has its frequency, its guard and perhaps a name. A `#` starts a comment.

    # kHz   guard  name
    152480  50
    153890  25     fire & rescue  # since March

The last line needn't be ended, so **a list that was cut short can't be told from a whole one**. One
that stops at `153890 2` has a narrower guard.

A **name** is one or more words in any alphabet, and runs to the comment or the line's end. Blanks
around it are dropped, and those between its words become one space. A comment is never a name. Only
`--hits` shows names.

A line is refused if its name looks like a slip, which is so in three cases.

- The name has a NUL character.
- Its first word is `Hz`, `MHz` or `GHz`, in any capitals.
- A number in it follows a word that ends in a digit, as the guard does. A number is a word that has
  a digit, and nothing but digits, points, commas and `+`. So are `-0`, `-00` and so on, since a
  guard can be written that way.

So `channel 16` and `2m repeater` are names, but `911` isn't, and the lines `153 890 25 fire` and
`152480 50 paging153890 25 fire` are refused. Comments aren't checked like this, so **a comment on
an unended line can still swallow a carrier** when you join two lists.

## Limits, time and memory

`--max-pairs` is the most pairs that the plane may have, which is 25000000 by default. A larger
plane is refused at once, and nothing is saved.

Time and memory grow with the number of pairs. A million take about half a second and 40 to 60 MB.
At the limit, a plane of 5000 by 5000 takes about 13 seconds and 1.4 GB, and its PPM is 75 MB. Its
SVG can be over 300 MB. Against 10,000 carriers it takes about 30 seconds, and a plane of 1 by
25000000 needs up to 2.6 GB. If you raise the limit beyond your memory, the run saves nothing and
exits with 102, unless the system kills it first.

**With `--mixes`, the cost grows with the cube of the number of carriers,** however small the plane
is, and `--max-pairs` doesn't limit that. A million pairs take about a second and 140 to 170 MB
against 100 carriers, 3 seconds against 300, and 33 seconds against 1000. At that rate, 10,000 would
take hours. At the limit, 5000 by 5000 against 100 carriers takes about 20 seconds and 3.4 GB, and 1
by 25000000 needs 4.2 GB.

For each listed pair, `--hits` adds about 15 ms against 100 carriers. Against 1000, it adds 13 to 20
seconds, and can print over 100 MB if they're crowded and their guards are wide.

## What's proved

`stet prove` shows that these hold for any list and any bands, if the run finishes. That it finishes
isn't proved, since a plane can be too large for memory.

The proofs cover what the program works out from the options and the file's text. Reading those in,
and printing the table of best pairs and the lines of `--hits`, are only tested.

**The list of carriers.**
- Each line gives one carrier, unless it's blank or just a comment. Its first two words are the
  frequency and the guard. There are no other carriers.
- A list is accepted exactly when it has at least one carrier's line, each of those begins with a
  frequency and a guard that are in range, no name looks like a slip by the rule above, and no
  unusual line break, such as a form feed, is inside a comment or a named line. Making a line's
  words into the name that's checked is only tested.

That doesn't prove that the list says what you meant. A list that was cut short still passes, and so
does one with a carrier's line run into a comment.

**The names.**
- A frequency has the names from its own lines, once each, and no others.
- A name comes only from the words between the guard and the comment. That it has all of those
  words, spelled as they were written, is only tested.
- A listed pair's f1 and f2 have no names.

**The limit.** A run is refused for its size exactly when its first candidates times its second
candidates are more than `--max-pairs`, however large they are. Such a plane is never worked out,
and nothing is saved.

**The verdicts.**
- A pair is clean exactly when no product up to fifth order falls within a guard.
- The verdict for (a, b) is the verdict for (b, a), with the same margin or order.
- A dirty pair's order is the smallest that hits, and a clean pair's margin is exact.
- The plane has every candidate pair, and each place in it holds that pair's verdict.

**The counts.** The six lines of counts give the plane's clean pairs, and its dirty pairs of each
order, and those add up to all its pairs.

**The hits,** with `--mixes`.
- A listed pair's list of hits has every hit as it's defined above, once each and in order, and
  nothing else.
- Those mixes are all the third-order products of two or three transmitters, whatever their signs.
- Its two numbers of hits are the numbers in that list, and are the same for (a, b) as for (b, a).
- The two extra lines of counts give the clean pairs that clash or have a two-signal hit, and the
  other clean pairs that have no hit.
- `--mixes` changes no verdict or margin.

**The best pairs.**
- Each is clean, comes from the two bands, and has two different frequencies and its exact margin.
  With `--mixes`, none clashes.
- The widest margin comes first. Ties go to the lower f1, and then to the lower f2. With `--mixes`,
  the fewest two-signal hits and then the fewest three-signal hits come before those.
- No pair is listed twice, either way round. The higher frequency only comes first if the bands
  don't have that pair the other way round.
- No better pair is passed over. A clean pair of two different candidates is listed, one way round
  or the other, unless it clashes or the list is full of pairs that come before it.

**The picture.**
- A PPM has the right header and size. Each pixel has the colour of its own pair's verdict, with the
  first frequency across and the second down. But with `--mixes`, a pixel is grey exactly when its
  pair is clean, and clashes or has a two-signal hit.
- In a PPM, a dirty pair never has a clean pair's colour, each order has its own, and a wider margin
  never has a darker shade. This rests on tables of colours, which are checked whenever the program
  is built.
- Before it saves either kind of picture, the program checks that the file isn't the list of
  carriers. It saves nothing else.

## What's only tested

`stet test --scripts` checks the rest on examples and on generated inputs, which doesn't prove it
for every input.

- Whole runs on generated sites are compared with a slow model of the spec. That tests reading the
  options and the file, passing them on to the proved parts, and saving and printing what those
  make.
- Tests check the table of best pairs or the line in its place, the lines of `--hits`, the exit
  codes and the messages, including a bad line's number.
- The rule for names refuses carriers' lines that run together with no comment between, and a
  frequency or a guard that a space splits.
- Tests check how a line's words become a name, the order of a frequency's names, and how `--hits`
  shows them. They also check which unusual line breaks are refused in a comment or a named line,
  and which units in a name.
- A run with names prints and saves the same as one without, apart from the lines of `--hits`. The
  code that judges, ranks and draws the pairs is never given a name.
- A million pairs against 100 carriers take under half a minute with `--mixes`.
- A run that's allowed prints and saves the same whatever the limit is, and one that's refused
  prints nothing on standard output. The limit is 25000000 by default.
- Tests check the actual colours, that the shade does brighten with the margin, and that the grey is
  far from every shade and tint.
- All of the SVG is only tested, including that it marks just the first ten listed pairs. Tests read
  back its cells, axis labels, marks, legend and scale, and check where each one is on the page, and
  that no number runs off its sides. They don't render it.
