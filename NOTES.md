# Notes

## Rules that must always hold
1. A pair is clean exactly when no product m·f1 + n·f2, with |m| + |n| from 1 to 5, falls within
   the guard of any existing carrier.
2. A dirty pair's order is the smallest order among its offending products, and a clean pair's
   margin is exactly how far its nearest product is from a guard.
3. The verdict for (a, b) is the verdict for (b, a).
4. Every pair that's listed as best is clean, and none that comes before it is passed over. The
   widest margin comes first. With `--mixes`, just the pairs that clash are left out. The fewest
   two-signal hits come first, then the fewest three-signal hits, and then the widest margin.
5. Each pixel shows the verdict of its own pair, with the first frequency across and the second
   down, and a dirty pixel never has a clean pixel's colour. With `--mixes`, just the clean pairs
   that clash or have a two-signal hit are grey, and every other pixel keeps its colour.
6. Every mark on the plane stands on one of the first ten listed pairs, and each of those has its
   mark.
7. No carrier is left out. A line that can't be understood stops the run, and two carriers' lines
   that run together, with no comment between, never pass as one named carrier.
8. `--max-pairs` only decides whether a run is allowed. A plane beyond the limit is always refused,
   with nothing saved. One within it is never refused for its size, and prints and saves the same
   whatever the limit is.
9. With `--mixes`, a pair's numbers of hits are exact, sums included: none is missed, and none is
   counted twice. They're the same for (a, b) as for (b, a), and they agree with `--hits` and with
   the grey.
10. `--mixes` never changes a pair's verdict or margin. Without it, no mix is worked out, and a run
    prints and saves nothing about them.
11. Names change no verdict, margin, hit, order or picture, and are only shown in the lines of
    `--hits`. There, each belongs to the frequency that it follows, and none of that frequency's
    names is missing.

## Other rules

### The options
- Frequencies and steps go from 1 to 10^18 kHz, and guards from 0, so that the arithmetic is exact.
  A fraction such as 12.5 is refused, and never rounded.
- `--max-pairs` and `--best` take a whole number from 1 to 2^63 − 1. Anything else is bad input.
- A plane that's beyond the limit gets one line on standard error, which gives the two numbers of
  candidates and the limit.
- `--hits` without `--mixes` is bad input, and the message names `--mixes`.

### The list of carriers
- A guard includes its edges. A carrier at 1000 with a guard of 10 is hit by anything from 990 to
  1010.
- Carriers may come in any order, repeat or overlap.
- A list has to be UTF-8, even in its comments. It may begin with a byte-order mark.
- A line ends with LF, CR LF or CR. A comment that has any other line break, such as a form feed or
  U+2028, is refused, since an editor may show what follows it as a carrier. So is a named line with
  one before its comment, unless that's a form feed before the frequency or after the name.
- In and around a name, Unicode's spaces are blanks too, such as the no-break space. But they don't
  end a frequency or a guard, since they can group a number's digits.
- Two names are the same only if they have the same characters, so `Fire` and `fire` are both shown.
- A name's control characters and direction marks are shown as U+FFFD, so that a list can't send
  commands to the terminal.

### The picture
- The brightest shade is the widest margin in that picture, so two pictures' shades don't compare.
  A margin is shaded to the nearest 4096th of the widest. That's so even if the widest margin's
  pair is grey.
- The chart's legend counts the dots that are drawn, so it says "The next 9" at most.
- With `--mixes`, the legend gives the grey with its count, GUARD, and the best pair's two numbers
  of hits. It says that grey includes clashes. Its count of clean pairs includes the grey ones.
- If no pair is clean, the picture is still saved, and the exit code is 0.
- The picture replaces any file of its name, except the list of carriers.
- A run that fails or is killed while saving leaves the old picture whole. A kill can also leave a
  hidden file beside it, whose name ends in `.saving~`.
