# Reviews

## 2027-01-07, of 714f8d6

**No bug found.** The gaps below can hurt a user, though the ticket or README.md allows each one.

### For the owner to decide, worst first

The first three use `--first 153890:153890:1 --second 160150:160150:1`. In each, f1 is inside a
guard that the coordinator meant to list, so the pair should be dirty at order 1. The program lists
it as best, gives no warning, and exits with 0.

1. **A name can swallow a carrier.** Take a list `152480 50 paging` whose last line isn't ended,
   which is allowed, and join it by `cat` to a list `153890 25 fire`. That makes the one line
   `152480 50 paging153890 25 fire`, and the pair is listed with a margin of 1360 kHz, right on the
   fire carrier. The same happens with `152480 50 153890 25`, and when a damaged file has NUL bytes
   from the end of one name to the start of the next. All three were refused before there were names.
   A comment on an unended line swallows the next carrier too, and always did. Should any be refused?
2. **A spaced number or a unit becomes a name.** All of these were refused before there were names.
   - `153 890 25 fire` is read as 153 kHz with a guard of 890. After `152480 50`, the margin is 1360.
   - `153000 1 000` and `153000 1 MHz` are read with a guard of 1 kHz. The margin is 889.

   NOTES.md asks whether a name should need a letter. That would catch `152480 50 153890 25` and
   `153000 1 000`, but none of the other lines here, since their names have letters.
3. **A list that's cut short is accepted.** `153870 25`, cut to `153870 2`, gives a margin of 18 kHz.
   README.md warns of this.
4. **The two new transmitters aren't kept off each other, even by `--mixes`.** Against `152480 50`
   with `--mixes 12 --hits`, 160000 and 160001 are listed with hits of `none`, though each is inside
   the other's guard. So are 100000 and 200000, where f2 is f1's second harmonic. README.md says that
   "clean" doesn't cover these. Should such a pair be listed?

### What was tried

- 2,000 random runs against a model written for this review, with frequencies up to 10^18, repeated
  and named carriers, overlapping bands and mixed line endings. All the counts, tables and 34,000
  lines of hits matched. So did the tints, the grey and the marks in the pictures, and every other
  clean cell was blue. The 24 given cases pass, and two charts looked right in a browser.
- About 85 odd lists, with many scripts, joiners, Unicode spaces and line breaks, control characters,
  byte-order marks, other encodings and malformed numbers.
- Saving over the list by links and other paths, reading a pipe, giving the chart as the list, a full
  or closed output, a limit on file size, a kill while saving, and four runs saving to one file. The
  list was never overwritten, and the old picture stayed whole when a save failed or was killed.
- 25 million pairs (15 to 18 s, at most 2.5 GB), a million carriers, 150,000 repeated lines, and
  names of 6 MB. A million pairs against 1000 carriers with `--mixes 12 --hits --best 1` took 51 s,
  as README.md says, but printed 109 MB, where it says "can print 20 MB".
