# Reviews

## 2027-01-07, of 714f8d6

**No bug found.** The gaps below can hurt a user, though the ticket or README.md allows each one.

### For the owner to decide, worst first

The first three use `--first 153890:153890:1 --second 160150:160150:1`. In each, f1 is inside a
guard that the coordinator meant to list, so the pair should be dirty at order 1. The program lists
it as best, gives no warning, and exits with 0.

1. **A name can swallow a carrier.** Take a list `152480 50 paging` whose last line isn't ended,
   which is allowed, and join it by `cat` to a list `153890 25 fire`. That makes the one line
   `152480 50 paging153890 25 fire`, and the pair is listed with a margin of 1360 kHz, right on the
   fire carrier. The same happens with `152480 50 153890 25`, and when a damaged file has NUL bytes
   from the end of one name to the start of the next. All three were refused before there were names.
   A comment on an unended line swallows the next carrier too, and always did. Should any be refused?
2. **A spaced number or a unit becomes a name.** All of these were refused before there were names.
   - `153 890 25 fire` is read as 153 kHz with a guard of 890. After `152480 50`, the margin is 1360.
   - `153000 1 000` and `153000 1 MHz` are read with a guard of 1 kHz. The margin is 889.

   NOTES.md asks whether a name should need a letter. That would catch `152480 50 153890 25` and
   `153000 1 000`, but none of the other lines here, since their names have letters.
3. **A list that's cut short is accepted.** `153870 25`, cut to `153870 2`, gives a margin of 18 kHz.
   README.md warns of this.
4. **The two new transmitters aren't kept off each other, even by `--mixes`.** Against `152480 50`
   with `--mixes 12 --hits`, 160000 and 160001 are listed with hits of `none`, though each is inside
   the other's guard. So are 100000 and 200000, where f2 is f1's second harmonic. README.md says that
   "clean" doesn't cover these. Should such a pair be listed?

### What was tried

- 2,000 random runs against a model written for this review, with frequencies up to 10^18, repeated
  and named carriers, overlapping bands and mixed line endings. All the counts, tables and 34,000
  lines of hits matched. So did the tints, the grey and the marks in the pictures, and every other
  clean cell was blue. The 24 given cases pass, and two charts looked right in a browser.
- About 85 odd lists, with many scripts, joiners, Unicode spaces and line breaks, control characters,
  byte-order marks, other encodings and malformed numbers.
- Saving over the list by links and other paths, reading a pipe, giving the chart as the list, a full
  or closed output, a limit on file size, a kill while saving, and four runs saving to one file. The
  list was never overwritten, and the old picture stayed whole when a save failed or was killed.
- 25 million pairs (15 to 18 s, at most 2.5 GB), a million carriers, 150,000 repeated lines, and
  names of 6 MB. A million pairs against 1000 carriers with `--mixes 12 --hits --best 1` took 51 s,
  as README.md says, but printed 109 MB, where it says "can print 20 MB".

## 2027-01-07, of e3b0da0

**No bug found.** This review looked where the one above didn't, and that one's four questions still
stand. The tickets, README.md or NOTES.md allow each gap below.

### For the owner to decide, worst first

1. **`--mixes` leaves out the third-order sums, 2A + B and A + B + C.** Run README.md's example:
   `examples/hilltop.txt --first 151000:157000:25 --second 156000:162000:25 --mixes 12 --hits`.
   Nine pairs are listed with hits of `none`, and every one has such a sum inside a guard.
   - The best pair, 151725 and 160500, has 2·4625 + 151725 = 160975, on the railway's 160950 ± 25.
   - The fourth, 156375 and 156400, has 151325 + 462675 + 156400 = 770400, on public safety's
     770500 ± 100.

   The counts are right, since the ticket and README.md define a mix as just 2A − B or A + B − C. But
   README.md opens by saying that `--mixes` ranks pairs by "their third-order mixes", and warns only
   of "other orders". So a coordinator would take `none` to cover the whole third order. Should the
   sums be counted, or should the warning name them?

   The gap that it does warn of shows in the same run. The ninth pair has a second-order mix,
   151325 + 158700 = 310025, on telemetry's 310000 ± 100.
2. **With `--mixes`, two equal frequencies can be the brightest cell, though they're hit.** Use the
   lines `152480 25` and `153890 25`, with `--first 155300:155300:1 --second 155300:160300:5000
   --mixes 12`. 2·153890 − 152480 is exactly 155300, so the cell of 155300 and 160300 is grey. But
   the cell of 155300 and 155300 has the brightest shade. Where the bands overlap, this draws a
   bright diagonal through the grey, which the legend doesn't explain. NOTES.md says that these cells
   are never grey, and they're never listed. Should they look usable?
3. **`--mixes` can take minutes when there's no pair to study.** Take 2000 carriers, and a plane of
   one pair whose f1 is on a carrier. It takes 143 s to say that nothing is clean, and under 0.1 s
   without `--mixes`. With 1000 carriers it takes 18 s. README.md warns of this cost, "however small
   the plane is". Is that enough?
4. **A chart within the limit can be too large to view.** Against 300 carriers, Chromium drew the SVG
   of 1000 by 1000 pairs in 5 s, and that of 2000 by 2000 in 59 s. It hadn't drawn 3000 by 3000
   (133 MB) after two minutes. README.md advises a PPM at that size, but the program says nothing.

### What was tried

- 4,000 random lists with odd blanks, comments and line endings, against the program as it was
  before names (840437e). All 2,063 that it accepted print and save the same today. So do the 1,027
  of those without `--mixes`, against the program before mixes (5d12a28). The release build and the
  plain build agreed on all 4,000.
- About 90 command lines, with malformed, extreme and repeated options, and file names that are long
  or aren't UTF-8. A repeated option takes its last value, so a second `--first` replaces the first.
- Saving to a named pipe, a folder, a dangling or looping link, a link to standard output, and the
  file that's on standard input. The list was never overwritten, and a replaced picture kept its
  permissions. The program's own output is refused as a list.
- Four charts drawn by Chromium, and compared with their PPMs pixel by pixel. They match everywhere
  but at the marks. Six more were read by eye, among them one cell, one row, no clean pair and
  19-digit labels.
- Listing all of 7.6 million clean pairs, `--hits` for 39,515 pairs, 9 million pairs with no hits to
  rank them by, and lists of up to a million lines that are reversed, repeated or ended by CR alone.
  Each took under 6 s.
