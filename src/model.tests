// A slow and obvious version of the spec, for tests to compare with. Carriers are given as
// (frequency, guard), and verdicts as text. The only code of the program's that it calls is
// `shade`, which palette.tests checks.
import ./bands { Band }
import ./palette { shade }

pub fn model_candidates(band: Band) -> List<Int> {
  var candidates = List<Int>(), khz = Int(band.low)
  while khz <= band.high {
    candidates.push(khz)
    khz += band.step
  }

  candidates
}

// Every pair in the plane, row by row.
pub fn model_pairs(first: Band, second: Band) -> List<(Int, Int)> {
  model_candidates(second).flat_map(f2 => model_candidates(first).map(f1 => (f1, f2)))
}

pub fn model_verdict(carriers: [(Int, Int)], f1: Int, f2: Int) -> Text {
  var offending_orders = List<Int>(), distances = List<Int>()
  for m in -5..=5 {
    for n in -5..=5 {
      order = m.abs() + n.abs()
      if order < 1 or order > 5 { continue }
      product = m * f1 + n * f2
      for (frequency, guard) in carriers {
        low = frequency - guard
        high = frequency + guard
        if product < low {
          distances.push(low - product)
        } else if product > high {
          distances.push(product - high)
        } else {
          offending_orders.push(order)
        }
      }
    }
  }

  if offending_orders.min() is some(order) { return "dirty {order}" }
  "clean {distances.min() else panic("there are no carriers")}"
}

// The margin, if the pair is clean.
pub fn model_margin(carriers: [(Int, Int)], f1: Int, f2: Int) -> Int? {
  try model_verdict(carriers, f1, f2).strip_prefix("clean ")?.to_int()
}

// Every pair that may be listed, as (f1, f2, margin), with the best first.
pub fn model_ranking(carriers: [(Int, Int)], first: Band, second: Band) -> List<(Int, Int, Int)> {
  var clean = List<(Int, Int, Int)>()
  for f1 in model_candidates(first) {
    for f2 in model_candidates(second) {
      margin = model_margin(carriers, f1, f2) else continue
      if f1 == f2 or clean.any(seen => seen.0 == f2 and seen.1 == f1) { continue }
      clean.push((f1, f2, margin))
    }
  }

  clean.sorted_by(((f1, f2, margin)) => (-margin, f1, f2))
}

// The colour of each order from the first, as it's written in hex.
pub const model_tints: List<Text> = ["ffe066", "f9a03f", "ec5b38", "c92a52", "8a1c5c"]
pub const model_grey = "808080"

// A clean pair's two-signal hits as [on, A, ±B], and its three-signal hits as [on, A, B, ±C], in
// order.
pub fn model_hits(
  carriers: [(Int, Int)],
  guard: Int,
  f1: Int,
  f2: Int,
) -> (List<List<Int>>, List<List<Int>>) {
  var guards = Map<Int, Int>()
  for (frequency, width) in carriers + [(f1, guard), (f2, guard)] {
    guards[frequency] = max(guards.get(frequency) else 0, width)
  }

  transmitters = guards.keys().sorted()
  var two_signal = List<List<Int>>(), three_signal = List<List<Int>>()
  for on in transmitters {
    width = guards.get(on) else panic("it has no guard")
    for a in transmitters {
      for b in transmitters {
        for last in [-b, b] {
          if ((2 * a + last).abs() - on).abs() <= width and counts([on, a, b], f1, f2) {
            two_signal.push([on, a, last])
          }
        }

        if a >= b { continue }
        for c in transmitters {
          for last in [-c, c] {
            if 0 < last <= b { continue }  // A sum of three is written with them rising.
            if ((a + b + last).abs() - on).abs() <= width and counts([on, a, b, c], f1, f2) {
              three_signal.push([on, a, b, last])
            }
          }
        }
      }
    }
  }

  (two_signal, three_signal)
}

// Whether these are all different transmitters, and one of them is new.
fn counts(involved: [Int], f1: Int, f2: Int) -> Bool {
  Set.of(involved).size == involved.size and (involved.has(f1) or involved.has(f2))
}

fn model_clashes(guard: Int, f1: Int, f2: Int) -> Bool {
  for (sent, received) in [(f1, f2), (f2, f1)] {
    for times in 1..=5 {
      if received - guard <= times * sent <= received + guard { return true }
    }
  }

  false
}

// The pairs of `model_ranking` that don't clash, in the order that they have with mixes.
pub fn model_mix_ranking(
  carriers: [(Int, Int)],
  guard: Int,
  first: Band,
  second: Band,
) -> List<(Int, Int, Int)> {
  apart =
    model_ranking(carriers, first, second).filter(((f1, f2, _)) => not model_clashes(guard, f1, f2))

  // The sort is stable, so ties keep the order that they have without mixes.
  apart.sorted_by(((f1, f2, _)) => {
    (two_signal, three_signal) = model_hits(carriers, guard, f1, f2)
    (two_signal.size, three_signal.size)
  })
}

// How --hits shows a frequency, given the named lines as (frequency, name), in the list's order.
fn model_label(names: [(Int, Text)], khz: Int) -> Text {
  var shown = List<Text>()
  for (frequency, name) in names {
    if frequency == khz and not shown.has(name) { shown.push(name) }
  }

  if shown.is_empty() { "{khz}" } else { "{khz} ({shown.join(", ")})" }
}

// A whole run of the command. `names` has the named lines, as for `model_label`.
pub data Run {
  carriers: List<(Int, Int)>,
  first: Band,
  second: Band,
  best_count: Int = 10,
  mix_guard: Int? = none,
  names: List<(Int, Text)> = [],
}

// Each pair's verdict, row by row.
fn model_verdicts(run: Run) -> List<Text> {
  model_pairs(run.first, run.second).map(((f1, f2)) => model_verdict(run.carriers, f1, f2))
}

type Study = dirty | clash | hits(two_signal: Int, three_signal: Int)

fn Study.is_grey(self) -> Bool { self is :clash or (self is :hits(twos, _) and twos > 0) }

// What --mixes finds for each pair, row by row.
fn model_studies(run: Run, guard: Int) -> List<Study> {
  model_pairs(run.first, run.second).map(((f1, f2)) => {
    if model_margin(run.carriers, f1, f2) is none { return Study.dirty }
    if model_clashes(guard, f1, f2) { return Study.clash }
    (two_signal, three_signal) = model_hits(run.carriers, guard, f1, f2)
    Study.hits(two_signal.size, three_signal.size)
  })
}

// The pairs that are listed.
pub fn model_best(run: Run) -> List<(Int, Int, Int)> {
  ranking = match run.mix_guard {
    some(guard) => model_mix_ranking(run.carriers, guard, run.first, run.second)
    none => model_ranking(run.carriers, run.first, run.second)
  }

  copy ranking.first_items(run.best_count)
}

// The numbers that the output begins with. The last two are only there with --mixes.
pub data Counts { clean: Int, dirty: [Int; 5] = [0; 5], grey: Int? = none, no_hit: Int? = none }

// The lines of counts, a blank line, and then the rest.
pub fn Counts.followed_by(self, rest: Str) -> Text {
  var text = "Clean pairs: {@clean} of {@clean + @dirty.sum()}\n"
  for order in 1..=5 { text.add("Dirty at order {order}: {@dirty[order - 1]}\n") }
  if @grey is some(count) { text.add("Clean with a two-signal hit: {count}\n") }
  if @no_hit is some(count) { text.add("Clean with no hit: {count}\n") }
  "{text}\n{rest}"
}

// All that's printed without --hits.
pub fn model_output(run: Run) -> Text {
  verdicts = model_verdicts(run)
  var counts = Counts { clean: verdicts.count(verdict => verdict.starts_with("clean")) }
  for order in 1..=5 {
    counts.dirty[order - 1] = verdicts.count(verdict => verdict == "dirty {order}")
  }

  if run.mix_guard is some(guard) {
    studies = model_studies(run, guard)
    counts.grey = studies.count(study => study.is_grey())
    counts.no_hit = studies.count(study => study is :hits(0, 0))
    if studies.has(:clash) and not studies.any(study => study is :hits(_, _)) {
      return counts.followed_by("Every clean pair clashes.\n")
    }
  }

  counts.followed_by(model_table(run))
}

fn model_table(run: Run) -> Text {
  best = model_best(run)
  if best.is_empty() { return "No pair of two different frequencies is clean.\n" }

  var text = "Best  f1 kHz  f2 kHz  Margin kHz"
  if run.mix_guard is not none { text.add("  Two-signal  Three-signal") }
  for index, (f1, f2, margin) in best {
    text.add("\n{column(index + 1, 4)}{column(f1, 8)}{column(f2, 8)}{column(margin, 12)}")
    if run.mix_guard is some(guard) {
      (twos, threes) = model_hits(run.carriers, guard, f1, f2)
      text.add("{column(twos.size, 12)}{column(threes.size, 14)}")
    }
  }

  text + "\n"
}

fn column(number: Int, width: Int) -> Text { "{number}".pad_start(width) }

// What --hits adds to the output.
pub fn model_hit_lists(run: Run) -> Text {
  guard = run.mix_guard else panic("--hits needs --mixes")
  var text = ""
  for (f1, f2, _) in model_best(run) {
    (twos, threes) = model_hits(run.carriers, guard, f1, f2)
    text.add("\nHits of {f1} and {f2}:\n")
    if twos.size + threes.size == 0 { text.add("none\n") }
    for hit in twos + threes {
      shown = hit.map(term => term.abs()).map(khz => {
        if khz == f1 or khz == f2 { "{khz}" } else { model_label(run.names, khz) }
      })

      sign = if hit.any(term => term < 0) { "-" } else { "+" }
      mix = match hit {
        [_, a, b] => "2*{shown[1]} {sign} {shown[2]} gives {(2 * a + b).abs()}"
        [_, a, b, c] => "{shown[1]} + {shown[2]} {sign} {shown[3]} gives {(a + b + c).abs()}"
        else => panic("not a hit")
      }

      text.add("{mix}, on {shown[0]}\n")
    }
  }

  text
}

// The pixels' colours in hex, row by row.
pub fn model_colors(run: Run) -> List<Text> {
  verdicts = model_verdicts(run)
  widest = verdicts.filter_map(verdict => verdict.strip_prefix("clean ")?.to_int()).max() else 0
  var colors = verdicts.map(verdict => {
    [kind, digits] = verdict.words().list() else panic("not a verdict")
    number = digits.to_int() else panic("not a number")
    if kind == "dirty" { model_tints[number - 1] } else { copy shade(number, widest).css()[1..] }
  })

  if run.mix_guard is some(guard) {
    for at, study in model_studies(run, guard) {
      if study.is_grey() { colors[at] = model_grey }
    }
  }

  colors
}
