# Notes

## Open questions about the spec
- **Is a guard's width on each side of its carrier, or in all?** We take it as on each side, with
  its edges inside it, which is the safer reading. A carrier at 1000 with a guard of 10 is hit by
  anything from 990 to 1010.
- **May the two new transmitters share a frequency?** The spec's rule only protects the existing
  carriers, so such a pair can be clean, and the picture shows it as clean. But it's never listed as
  best. No other spacing between the two is asked for, so where the bands overlap, the best pairs
  can be one step apart, even if that's 1 kHz. The alternative is an option for the least spacing.
- **May one new transmitter's harmonic land on the other?** The spec allows it, and the ranking can
  favour it. On examples/hilltop.txt with `--first 140000:150000:25 --second 280000:300000:25`, all
  ten best pairs have f2 = 2·f1. The alternative is to give the new pair guards too.
- **Do mixes of a new transmitter with an existing carrier count?** We follow the spec, whose
  products are of the new pair alone. So README.md's best pair is clean, though 2·153200 − 153890
  is 152510, which is within the guard of the pager at 152480. Counting such mixes would leave far
  fewer pairs clean.
- **Should a plane's size have a limit?** The spec gives none, so there's none, and no warning.
  `--first 136000:174000:5 --second 400000:470000:5` takes about a minute and 5.5 GB, and steps of 1
  would need 25 times that. The alternative is to refuse at once above a size that the owner picks.
- **Must the list's last line be ended?** We accept one that isn't, since many editors save it so.
  But then a file that's cut short at `153890 2`, in place of `153890 25`, gives a narrower guard
  with no warning. Refusing it would catch that, though not a cut between lines.
- **May the chart's marks hide pairs?** They're drawn on top, 5 px wide, and a cell can be 1 px. So
  on a crowded site a long `--best` list covers dirty cells, and dots that touch run together. The
  alternative is to mark only the first few. A PPM has no marks.

## Rules that must always hold
1. A pair is clean exactly when no product m·f1 + n·f2, with |m| + |n| from 1 to 5, falls within
   the guard of any existing carrier.
2. The verdict for (a, b) is the verdict for (b, a).
3. A dirty pair's order is the smallest order among its offending products.
4. A clean pair's margin is exactly how far its nearest product is from a guard.
5. Every pair that's listed as best is clean, and none with a wider margin is passed over.
6. Each pixel shows the verdict of its own pair, with the first frequency across and the second
   down, and a dirty pixel never has a clean pixel's colour.
7. No carrier is left out: a line that can't be understood stops the run.

## Other rules
- A band's candidates are LOW, LOW + STEP and so on. HIGH is one only if a step lands on it.
- Frequencies and steps go from 1 to 10^18 kHz, and guards from 0, so that the arithmetic is exact.
  A fraction such as 12.5 is refused, and never rounded.
- A list with no carriers is refused, since it's likely a mistake and there'd be no margin to show.
  Carriers may come in any order, repeat or overlap.
- A list has to be UTF-8, even in its comments.
- A line ends with LF, CR LF or CR. A comment that has any other line break, such as a form feed or
  U+2028, is refused, since an editor may show what follows it as a carrier.
- A pair that's in the plane both ways round is listed once, with its lower frequency first.
- Among equal margins, the lower f1 is listed first, and then the lower f2.
- The brightest shade is the widest margin in that picture, so two pictures' shades don't compare.
  A margin is shaded to the nearest 4096th of the widest.
- If no pair is clean, the picture is still saved, and the exit code is 0.
- The picture replaces any file of its name, except the list of carriers.
- A run that fails or is killed while saving leaves the old picture whole. A kill can also leave a
  hidden file beside it, whose name ends in `.saving~`.
