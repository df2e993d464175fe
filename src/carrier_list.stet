// Reads the list of existing carriers. Each line has a frequency and a guard in kHz, and a # starts
// a comment.
import ./site { Carrier, Site, parse_frequency, parse_guard }

pub table Problem  | message: Str {
  not_two_numbers  | "expected a frequency and a guard, such as \"154250 12\""
  bad_frequency    | "the frequency has to be a whole number of kHz, from 1 to 10^18"
  bad_guard        | "the guard has to be a whole number of kHz, from 0 to 10^18"
  break_in_comment | "the comment has an unusual kind of line break, which could hide a carrier"
}

pub type ListError = bad_line(number: Int, Problem) | no_carriers

pub fn ListError.message(self) -> Text {
  match self {
    :bad_line(number, problem) => "line {number}: {problem.message}"
    :no_carriers => "no carriers are listed"
  }
}

// Unicode's line breaks, besides CR and LF. Only some editors start a new line at one, so we can't
// tell whether what follows it is still meant as a comment.
const unusual_breaks: List<Text> = ["\u{b}", "\u{c}", "\u{85}", "\u{2028}", "\u{2029}"]

// Returns none for a line that's blank or only a comment.
fn parse_line(line: Str) -> Carrier? {
  (content, comment) = line.cut('#')
  if comment is some(words) and unusual_breaks.any(mark => words.contains(mark)) {
    fail Problem.break_in_comment
  }

  if content.is_blank() { return none }

  [frequency, guard] = content.words().list() else fail Problem.not_two_numbers
  Carrier {
    frequency: parse_frequency(frequency) else fail Problem.bad_frequency,
    guard: parse_guard(guard) else fail Problem.bad_guard,
  }
}

pub fn parse(text: Str) -> Site {
  var carriers = List<Carrier>()

  // Spreadsheets begin a file with a byte-order mark, and some end its lines with just a CR, which
  // would let a comment swallow the carriers after it.
  plain = text.trim_prefix("\u{feff}").replace("\r\n", "\n").replace("\r", "\n")
  for index, line in plain.lines() {
    parsed = parse_line(line) catch problem { fail ListError.bad_line(index + 1, problem) }
    if parsed is some(carrier) { carriers.push(carrier) }
  }

  if carriers.is_empty() { fail ListError.no_carriers }
  Site(carriers)
}
