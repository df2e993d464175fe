const two_carriers: List<Carrier> = [
  Carrier { frequency: 1000, guard: 10 },
  Carrier { frequency: 2000, guard: 0 },
]

test "comments, blank lines and spacing are ignored" {
  expect parse("# Hilltop\n\n  2000\t0  # pager\n1000 10#fire").carriers == two_carriers
}

test "any kind of line ending ends a comment" {
  end = each("\n", "\r\n", "\r")
  expect parse("\u{feff}1000 10 # fire{end}2000 0{end}").carriers == two_carriers
}

test "a comment can't hide a carrier behind an unusual line break" {
  mark = each("\u{b}", "\u{c}", "\u{85}", "\u{2028}", "\u{2029}")
  expect parse("500 1\n{each("", "1000 10 ")}# fire{mark}2000 0\n") fails :bad_line(
    2,
    :break_in_comment,
  )
  expect parse("1000 10{mark}2000 0\n") fails :bad_line(1, :not_two_numbers)
  expect parse("1000 10\n{mark}\n2000 0\n").carriers == two_carriers
}

test "a bad line is refused by its number" {
  expect parse("1000 10\r\n\r\n{each("2000", "2000 5 5", "2000,5")}") fails :bad_line(
    3,
    :not_two_numbers,
  )
  expect parse("{each("0", "-5", "154.25", "1e3", "1000000000000000001")} 10") fails :bad_line(
    1,
    :bad_frequency,
  )
  expect parse("1000 {each("-1", "12.5", "wide", "99999999999999999999")}") fails :bad_line(
    1,
    :bad_guard,
  )
}

test "a list with no carriers is refused" {
  expect parse(each("", "\n", "# 1000 10\n")) fails :no_carriers
}

test "every carrier that's written is read" (first: Carrier, rest: List<Carrier>) {
  carriers = [first] + rest
  text = carriers.map(carrier => "{carrier.frequency} {carrier.guard}").join("\n")
  expect parse(text).carriers == Site(carriers).carriers
}

table Ending | chars: Str {
  lf         | "\n"
  cr_lf      | "\r\n"
  cr         | "\r"
}

table Spacing | chars: Str {
  nothing     | ""
  space       | " "
  mixed       | "\t  "
}

table Comment  | chars: Str {
  absent       | ""
  bare         | "#"
  like_carrier | "# 3000 5"
  wordy        | "#Tour Saint-Rémy # 2 → pager"
}

data Line { carrier: Carrier?, spacing: Spacing, comment: Comment, ending: Ending }

fn Line.content(self) -> Text {
  gap = @spacing.chars
  numbers = @carrier.map(carrier => "{carrier.frequency}{gap} {carrier.guard}{gap}") else ""
  "{gap}{numbers}{@comment.chars}"
}

fn text_of(lines: [Line]) -> Text {
  lines.map(line => line.content() + line.ending.chars).join("")
}

test "every carrier is read, among comments, blank lines and mixed line endings" (
  has_mark: Bool,
  lines: List<Line>,
  unended: Line,
) {
  text = "{if has_mark { "\u{feff}" } else { "" }}{text_of(lines)}{unended.content()}"
  carriers = (lines + [unended]).filter_map(line => line.carrier)
  if carriers.is_empty() {
    expect parse(text) fails :no_carriers
  } else {
    expect parse(text).carriers == Site(carriers).carriers
  }
}

test "a bad line among them is refused by its number" (before: List<Line>, after: List<Line>) {
  // A CR and then an empty line's LF make one CR LF.
  start = text_of(before)
  expected = 1 + start.count("\r") + start.count("\n") - start.count("\r\n")
  _ = parse("{start}2000 12.5\n{text_of(after)}") catch problem {
    expect problem == :bad_line(expected, :bad_guard)
    return
  }

  panic("it was accepted")
}

test "any text is read or refused, without a panic" (text: Text) {
  _ = parse(text) catch _ { return }
}
