// The command. This is the only module that reads or writes anything.
import cli
import io
import system
import ./bands { Band }
import ./carrier_list { CarrierList }
import ./planes { Plane }
import ./ppm
import ./ranking
import ./report
import ./site { max_khz }
import ./studies { list_hits_of }
import ./svg
import ./tallies { tally_of }

// Maps the pairs of new frequencies whose products, up to fifth order, miss every existing carrier.
// Each line of CARRIERS has a frequency and the guard on each side of it. Everything is in kHz.
// A name may follow the guard, as in "153890 25 fire & rescue", and --hits shows it.
data Options {
  carriers: cli.File,
  first: Band,                    // the first transmitter's candidates
  second: Band,                   // the second transmitter's candidates
  out: cli.File,                  // where to save the picture, as .svg or .ppm
  best: Count = 10,               // how many of the best clean pairs to print
  max_pairs: Count = 25_000_000,  // the most pairs that the plane may have
  mixes: MixGuard?,               // rank by mixes with the carriers, with this guard on f1 and f2
  hits: Bool,                     // with --mixes, say what each listed pair's hits are
} where not hits or mixes is not none, "--hits needs --mixes"

type Count = Int where it >= 1, "must be at least 1"
type MixGuard = Int where 0 <= it <= max_khz, "must be from 0 to 10^18 kHz"

Options is cli.Cli {
  carriers as "CARRIERS",
  first as "--first LOW:HIGH:STEP",
  second as "--second LOW:HIGH:STEP",
  out as "-o --out FILE",
  best as "--best N",
  max_pairs as "--max-pairs N",
  mixes as "--mixes GUARD"
}

type Failure = bad_input(Text) | too_many_pairs | write_failed(Text)

pub type Format = svg | ppm

fn format_of(file_name: Str) -> Format? {
  (_, extension) = file_name.cut_last('.')
  Format.from_name((try extension).lower_ascii())
}

fn read_list(file: cli.File) -> CarrierList {
  text = io.read_text(file.path()) catch e { fail Failure.bad_input(e.unquoted()) }
  carrier_list.parse(text) catch e { fail Failure.bad_input("{file.text()}: {e.message()}") }
}

spec fn is_too_large(options: Options) -> Bool {
  options.first.count() * options.second.count() > options.max_pairs
}

// The number of pairs may not fit in an Int.
fn is_within_limit(first: Band, second: Band, max_pairs: Int) -> Bool {
  i128(first.count()) * second.count() <= max_pairs
}

fn run(options: Options) {
  // A plane is refused for its size exactly when it's too large. Nothing is then saved or printed.
  claim (fails Failure.too_many_pairs) == is_too_large(options)
  claim if is_too_large(options) {
    io.save_or_print never called and io.with_stdout never called
  }

  // No plane that's beyond the limit is ever judged.
  claim before Plane.new(_, first, second, _) {
    first.count() * second.count() <= options.max_pairs
  }

  // The picture is never saved over the list of carriers, and nothing else is written.
  claim before io.save_or_print(out, _) {
    any io.is_same_file(input, output) returned is_same {
      not is_same and input == options.carriers.path() and out == output
    }
  }

  claim never uses files except [files.read, io.is_same_file, io.save_or_print]

  if not is_within_limit(options.first, options.second, options.max_pairs) {
    fail Failure.too_many_pairs
  }

  format =
    format_of(options.out.text()) else fail Failure.bad_input("--out has to end in .svg or .ppm")

  overwrites_input = io.is_same_file(options.carriers.path(), options.out.path()) catch e {
    fail Failure.bad_input(e.unquoted())
  }

  if overwrites_input {
    fail Failure.bad_input("--out would overwrite the list of carriers")
  }

  list = read_list(options.carriers)
  plane = Plane(list.site, options.first, options.second, options.mixes)
  best = ranking.best_pairs(plane, options.best)
  prove every pair in best {
    list.names.at(pair.f1).is_empty() and list.names.at(pair.f2).is_empty()
  } by {
    carrier_list.clean_pair_has_no_names(list, pair.f1, pair.f2)
  }

  tally = tally_of(plane)

  picture = match format {
    :svg => svg.draw(plane, tally, best).into_bytes()
    :ppm => ppm.draw(plane, tally.widest_margin)
  }

  io.save_or_print(options.out.path(), add => add(picture)) catch e {
    fail Failure.write_failed("the picture wasn't saved: {e.unquoted()}")
  }

  counts = report.summary(plane, tally) + report.hit_summary(plane, tally)
  text = "{counts}\n{report.best_table(plane, tally, best)}"
  io.with_stdout(add => {
    add(text)

    // Options refuses --hits without --mixes, so the plane has mixes here.
    if options.hits {
      for pair in best {
        add(report.hit_list(pair, list_hits_of(plane, pair.f1, pair.f2), list.names))
      }
    }
  }) catch e {
    fail Failure.write_failed("the output is incomplete: {e}")
  }
}

fn size_message(options: Options) -> Text {
  size = "{options.first.count()} by {options.second.count()}"
  advice = "narrow a band, widen a step or raise --max-pairs"
  "too many pairs: {size} is more than {options.max_pairs}; {advice}"
}

fn report_error(exit_code: u8, message: Str) -> u8 {
  io.report(exit_code, "clearance: {system.unquoted_line(message)}")
}

fn main() -> u8 {
  options = cli.read<Options>("clearance") catch e { return cli.report(e) }
  run(options) catch failure {
    return match failure {
      :bad_input(message) => report_error(2, message)
      :too_many_pairs => report_error(2, size_message(options))
      :write_failed(message) => report_error(3, message)
    }
  }

  0
}
