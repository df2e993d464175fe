// Reads the list of existing carriers. Each line has a frequency and a guard in kHz, and then
// perhaps a name. A # starts a comment.
import ./names { Names, Slip, find_slip, has_slip_spec, tidy_name }
import ./site { Carrier, Frequency, Site, parse_frequency, parse_guard }
import ./verdicts { interferes }

pub table Problem  | message: Str {
  not_two_numbers  | "expected a frequency and a guard, such as \"154250 12\""
  bad_frequency    | "the frequency has to be a whole number of kHz, from 1 to 10^18"
  bad_guard        | "the guard has to be a whole number of kHz, from 0 to 10^18"
  break_in_comment | "the comment has an unusual kind of line break, which could hide a carrier"
  break_in_line    | "the line has an unusual kind of line break, which could hide a carrier"
  number_in_name   | "the name has a number after a digit, as if two lines ran together or a number has a space in it"
  unit_in_name     | "the name begins with a unit, but the guard has to be in kHz"
  nul_in_name      | "the name has a NUL character, as in a damaged file"
}

table problem_for(slip: Slip) -> Problem {
  :nul    => :nul_in_name
  :unit   => :unit_in_name
  :number => :number_in_name
}

pub type CarrierList { pub readonly site: Site, pub readonly names: Names }
  claim every frequency: Frequency {
    @names.at(frequency).is_empty()
      or any carrier in @site.carriers { carrier.frequency == frequency }
  }

// A pair on a carrier's frequency would be dirty at the first order.
pub proof fn clean_pair_has_no_names(list: CarrierList, f1: Frequency, f2: Frequency) {
  require not interferes(list.site.carriers, f1, f2)
  claim list.names.at(f1).is_empty() and list.names.at(f2).is_empty()
}

pub type ListError = bad_line(number: Int, Problem) | no_carriers

pub fn ListError.message(self) -> Text {
  match self {
    :bad_line(number, problem) => "line {number}: {problem.message}"
    :no_carriers => "no carriers are listed"
  }
}

// Unicode's line breaks, besides CR and LF. Only some editors start a new line at one, so we can't
// tell whether what follows it is still meant as a comment or a name.
const unusual_breaks: List<Text> = ["\u{b}", "\u{c}", "\u{85}", "\u{2028}", "\u{2029}"]

// The claims' wording of `has_unusual_break`, kept apart so that one mistake can't change both.
spec fn has_unusual_break_spec(text: [u8]) -> Bool {
  any mark in unusual_breaks { text.contains(mark) }
}

fn has_unusual_break(text: Str) -> Bool {
  claim result == has_unusual_break_spec(text)

  unusual_breaks.any(mark => text.contains(mark))
}

// The claims' view of a list. Every CR and every LF ends a line, so CR LF adds an empty one.
spec fn written_lines(text: [u8]) -> List<List<u8>> {
  text.split_where(byte => byte == '\r' or byte == '\n')
}

spec fn without_mark(text: [u8]) -> [u8] {
  if text.starts_with("\u{feff}") { text[3..] } else { text }
}

spec fn is_only_comment(line: [u8]) -> Bool {
  every char in utf8_chars(line.cut('#').0) { is_blank_char(char) }
}

spec fn states(line: [u8], carrier: Carrier) -> Bool {
  words = line.cut('#').0.word_list()
  words.size >= 2
    and parsed_int(words[0]) is some(frequency)
    and frequency == carrier.frequency
    and parsed_int(words[1]) is some(guard)
    and guard == carrier.guard
}

// Whether the words after a line's guard make this name.
spec fn is_called(line: [u8], name: [u8]) -> Bool {
  words = line.cut('#').0.word_list()
  if words.size < 2 { return false }

  // `tidy_name` is real code, so the prover has to know that this would fit in a real Str, which is
  // UTF-8 and has at most 2^48 bytes. That's so for any line that the program can read.
  written = words[2..].join(" ")
  is_real_text = is_utf8(written) and written.size <= 1 << 48
  is_real_text and tidy_name(written) is some(tidy) and tidy == name
}

spec fn gives_name(line: [u8], frequency: Frequency, name: [u8]) -> Bool {
  not is_only_comment(line)
    and is_called(line, name)
    and any carrier: Carrier { states(line, carrier) and carrier.frequency == frequency }
}

spec fn may_hide_a_line(line: [u8]) -> Bool {
  (content, comment) = line.cut('#')
  (comment is some(words) and has_unusual_break_spec(words))
    or (not is_only_comment(line)
      and content.word_list().size > 2
      and has_unusual_break_spec(content.trim()))
}

spec fn is_understood(line: [u8]) -> Bool {
  if may_hide_a_line(line) { return false }
  if is_only_comment(line) { return true }

  (any carrier: Carrier { states(line, carrier) })
    and every name: Text { not (is_called(line, name) and has_slip_spec(name)) }
}

data Entry { carrier: Carrier, name: Text? }

// Returns none for a line that's blank or only a comment.
fn parse_line(line: Str) -> Entry? {
  claim succeeds == is_understood(line)
  claim if succeeds { (result is none) == is_only_comment(line) }
  claim if succeeds and result is some(entry) { states(line, entry.carrier) }
  claim if succeeds and result is some(entry) {
    every name: Text { is_called(line, name) == (entry.name == name) }
  }

  (content, comment) = line.cut('#')
  if comment is some(words) and has_unusual_break(words) { fail Problem.break_in_comment }

  if content.is_blank() { return none }

  // What an editor shows as the next line's carrier mustn't be taken for a name.
  words = content.words().list()
  if words.size > 2 and has_unusual_break(content.trim()) { fail Problem.break_in_line }

  [frequency, guard, ..] = words else fail Problem.not_two_numbers
  carrier = Carrier {
    frequency: parse_frequency(frequency) else fail Problem.bad_frequency,
    guard: parse_guard(guard) else fail Problem.bad_guard,
  }

  name = tidy_name(words[2..].join(" "))
  if name is some(tidy) and find_slip(tidy) is some(slip) { fail problem_for(slip) }
  Entry { carrier, name }
}

const line_ends = ascii_set("\r\n")

proof fn first_line_ends_at(text: [u8], end: Int) {
  require 0 <= end < text.size, text[end] == '\r' or text[end] == '\n'
  require every i in 0..end { text[i] != '\r' and text[i] != '\n' }
  claim written_lines(text) == [text[..end]] + written_lines(text[end + 1..])
}

// Some spreadsheets end a line with just a CR. `Str.lines` doesn't split there, which would let a
// comment swallow the carriers after it.
fn split_lines(text: Str) -> List<Str> {
  claim every line in written_lines(text) {
    line.size == 0 or any found in result { found == line }
  }

  claim every found in result { written_lines(text).has(found) }

  var lines = List<Str>(), rest = text
  while rest.find_in(line_ends) is some(end) {
    invariant every line in written_lines(text) {
      line.size == 0 or written_lines(rest).has(line) or any found in lines { found == line }
    }

    invariant every line in written_lines(rest) { written_lines(text).has(line) }

    proof first_line_ends_at(rest, end)
    lines.push(rest[..end])
    is_cr_lf = rest[end..].starts_with("\r\n")
    rest = rest[end + 1..]
    if is_cr_lf {
      proof first_line_ends_at(rest, 0)
      rest = rest[1..]
    }
  }

  prove written_lines(rest) == [rest]
  lines.push(rest)
  lines
}

pub fn parse(text: Str) -> CarrierList {
  spec lines = written_lines(without_mark(text))

  // No carrier is left out, and none is made up.
  claim if succeeds {
    every line in lines {
      is_only_comment(line) or any carrier in result.site.carriers { states(line, carrier) }
    }
  }

  claim if succeeds {
    every carrier in result.site.carriers {
      any line in lines { states(line, carrier) }
    }
  }

  // A frequency has the names on its own lines, and no others.
  claim if succeeds {
    every frequency: Frequency {
      every name: Text {
        result.names.at(frequency).has(name)
          == any line in lines { gives_name(line, frequency, name) }
      }
    }
  }

  claim succeeds
    == ((every line in lines { is_understood(line) })
      and any line in lines { not is_only_comment(line) })

  // Spreadsheets begin a file with a byte-order mark.
  pieces = split_lines(text.trim_prefix("\u{feff}"))
  prove text.trim_prefix("\u{feff}") == without_mark(text)

  var carriers = List<Carrier>(), names = Names()
  for index, line in pieces {
    invariant every done in pieces[..index] { is_understood(done) }
    invariant every done in pieces[..index] {
      is_only_comment(done) or any carrier in carriers { states(done, carrier) }
    }

    invariant every carrier in carriers {
      any source in lines { states(source, carrier) and not is_only_comment(source) }
    }

    invariant every frequency: Frequency {
      every name: Text {
        names.at(frequency).has(name)
          == any done in pieces[..index] { gives_name(done, frequency, name) }
      }
    }

    parsed = parse_line(line) catch problem { fail ListError.bad_line(index + 1, problem) }
    entry = parsed else continue
    carriers.push(entry.carrier)
    if entry.name is some(name) { names.add(entry.carrier.frequency, name) }
  }

  if carriers.is_empty() { fail ListError.no_carriers }
  CarrierList { site: Site(carriers), names }
}
