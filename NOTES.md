# Notes

## Open questions about the spec
- **Is a guard's width on each side of its carrier, or in all?** We take it as on each side, with
  its edges inside it, which is the safer reading. A carrier at 1000 with a guard of 10 is hit by
  anything from 990 to 1010.
- **May the two new transmitters share a frequency?** The spec's rule only protects the existing
  carriers, so such a pair can be clean, and the picture shows it as clean. But it's never listed as
  best. No other spacing between the two is asked for, so neighbouring channels may be listed.
- **Do mixes of a new transmitter with an existing carrier count?** We follow the spec, whose
  products are of the new pair alone. A real site may suffer from the others too.

## Rules that must always hold
1. A pair is clean exactly when no product m·f1 + n·f2, with |m| + |n| from 1 to 5, falls within
   the guard of any existing carrier.
2. The verdict for (a, b) is the verdict for (b, a).
3. A dirty pair's order is the smallest order among its offending products.
4. A clean pair's margin is exactly how far its nearest product is from a guard.
5. Every pair that's listed as best is clean, and none with a wider margin is passed over.
6. Each pixel shows the verdict of its own pair, with the first frequency across and the second
   down, and a dirty pixel never has a clean pixel's colour.
7. No carrier is left out: a line that can't be understood stops the run.

## Other rules
- A band's candidates are LOW, LOW + STEP and so on. HIGH is one only if a step lands on it.
- Frequencies and steps go from 1 to 10^18 kHz, and guards from 0, so that the arithmetic is exact.
  A fraction such as 12.5 is refused, and never rounded.
- A list with no carriers is refused, since it's likely a mistake and there'd be no margin to show.
  Carriers may come in any order, repeat or overlap.
- A line ends with LF, CR LF or CR. A comment that has any other line break, such as a form feed or
  U+2028, is refused, since an editor may show what follows it as a carrier.
- A pair that's in the plane both ways round is listed once, with its lower frequency first.
- Among equal margins, the lower f1 is listed first, and then the lower f2.
- The brightest shade is the widest margin in that picture, so two pictures' shades don't compare.
  A margin is shaded to the nearest 4096th of the widest.
- If no pair is clean, the picture is still saved, and the exit code is 0.
- The picture replaces any file of its name, except the list of carriers.
- Only memory limits the plane's size.
