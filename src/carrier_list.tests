import ./samples { Name }

const two_carriers: List<Carrier> = [
  Carrier { frequency: 1000, guard: 10 },
  Carrier { frequency: 2000, guard: 0 },
]

test "comments, blank lines and spacing are ignored" {
  expect parse("# Hilltop\n\n  2000\t0  # pager\n1000 10#fire").site.carriers == two_carriers
}

test "any kind of line ending ends a comment" {
  end = each("\n", "\r\n", "\r")
  expect parse("\u{feff}1000 10 # fire{end}2000 0{end}").site.carriers == two_carriers
}

test "a comment can't hide a carrier behind an unusual line break" {
  mark = each("\u{b}", "\u{c}", "\u{85}", "\u{2028}", "\u{2029}")
  expect parse("500 1\n{each("", "1000 10 ")}# fire{mark}2000 0\n") fails :bad_line(
    2,
    :break_in_comment,
  )
  expect parse("1000 10{mark}2000 0\n") fails :bad_line(1, :break_in_line)
  expect parse("1000 10\n{mark}\n2000 0\n").site.carriers == two_carriers
}

test "a name can't hide a carrier behind an unusual line break" {
  mark = each("\u{b}", "\u{c}", "\u{85}", "\u{2028}", "\u{2029}")
  start = each("1000 10 fire", "1000 10 ", "1000 ")
  expect parse("500 1\n{start}{mark}2000 0\n") fails :bad_line(2, :break_in_line)

  // Only a form feed parts two words, so with the others this line has no name.
  if mark == "\u{c}" {
    expect parse("1000{mark}2000 0") fails :bad_line(1, :break_in_line)
  } else {
    expect parse("1000{mark}2000 0") fails :bad_line(1, :bad_frequency)
  }
}

test "a form feed that can't hide a carrier is still a blank" {
  line = each("1000\u{c}10", "\u{c}1000 10 \u{c}", "\u{c}1000 10 fire\u{c}# since March")
  expect parse("{line}\n2000 0").site.carriers == two_carriers
}

test "a name runs from the guard to the comment or the line's end" {
  list = parse("1000\t10\t Météo   nord  # until June\r\n2000 0 fire & rescue#main\n3000 5 5a")
  expect list.names.at(1000) == ["Météo nord"]
  expect list.names.at(2000) == ["fire & rescue"]
  expect list.names.at(3000) == ["5a"]
}

test "neither a comment nor a blank is a name" {
  list = parse("1000 10{each("", " \t", " # fire", "#fire", " \u{a0} # fire")}\n2000 0")
  expect list.site.carriers == two_carriers and list.names.at(1000).is_empty()
}

test "a named line still begins with its frequency and its guard" {
  expect parse("153890 fire{each("", " 25")}") fails :bad_line(1, :bad_guard)
  expect parse("fire 153890 25") fails :bad_line(1, :bad_frequency)
  expect parse("153890 25fire") fails :bad_line(1, :bad_guard)
}

test "a number with grouped digits isn't split to make a name" {
  space = each("\u{a0}", "\u{202f}")
  expect parse("152{space}480 50") fails :bad_line(1, :bad_frequency)
  expect parse("152480 1{space}000") fails :bad_line(1, :bad_guard)
}

test "a number in a name can't follow a word that ends in a digit, such as the guard" {
  start = each("", "channel 16 ", "B2\u{a0}", "2m repeater, 70 ")
  number = each("911", "0", "+25", "12.5", "1,000", ".5", "5.", "1+1", "-0", "9".repeat(30))
  expect parse("1000 10 {start}{number}{each("", " fire", "# 1")}") fails :bad_line(
    1,
    :number_in_name,
  )
}

test "any other name is kept, even with no letter, or with a number or a unit" {
  name = each(
    "channel 16",
    "2m repeater",
    "1a 2",
    "ch 1 - 2",
    "ch 1, 2",
    "ch 1 -2",
    "9-1-1",
    "+",
    "...",
    "٩١١",
    "kHz",
    "MHz2",
    "Hzz",
    "on 154 MHz",
  )
  expect parse("1000 10 {name} # 2000 0 \u{0}").names.at(1000) == [name]
}

test "a bad line is refused by its number" {
  expect parse("1000 10\r\n\r\n{each("2000", "fire", "2000,5")}") fails :bad_line(
    3,
    :not_two_numbers,
  )
  expect parse("{each("0", "-5", "154.25", "1e3", "1000000000000000001")} 10") fails :bad_line(
    1,
    :bad_frequency,
  )
  expect parse("1000 {each("-1", "12.5", "wide", "99999999999999999999")}") fails :bad_line(
    1,
    :bad_guard,
  )
}

test "a list with no carriers is refused" {
  expect parse(each("", "\n", "# 1000 10\n")) fails :no_carriers
}

test "every carrier that's written is read" (first: Carrier, rest: List<Carrier>) {
  carriers = [first] + rest
  text = carriers.map(carrier => "{carrier.frequency} {carrier.guard}").join("\n")
  expect parse(text).site.carriers == Site(carriers).carriers
}

table Ending | chars: Str {
  lf         | "\n"
  cr_lf      | "\r\n"
  cr         | "\r"
}

table Spacing | chars: Str {
  nothing     | ""
  space       | " "
  mixed       | "\t  "
}

table Comment  | chars: Str {
  absent       | ""
  bare         | "#"
  like_carrier | "# 3000 5"
  wordy        | "#Tour Saint-Rémy # 2 → pager"
}

data Line { carrier: Carrier?, name: Name, spacing: Spacing, comment: Comment, ending: Ending }

fn Line.content(self) -> Text {
  gap = @spacing.chars
  name = @name.words.words().map(word => "{gap} {word}").join("")
  entry = @carrier.map(carrier => "{carrier.frequency}{gap} {carrier.guard}{name}{gap}") else ""
  "{gap}{entry}{@comment.chars}"
}

fn text_of(lines: [Line]) -> Text {
  lines.map(line => line.content() + line.ending.chars).join("")
}

test "every carrier is read, among comments, blank lines and mixed line endings" (
  has_mark: Bool,
  lines: List<Line>,
  unended: Line,
) {
  text = "{if has_mark { "\u{feff}" } else { "" }}{text_of(lines)}{unended.content()}"
  carriers = (lines + [unended]).filter_map(line => line.carrier)
  if carriers.is_empty() {
    expect parse(text) fails :no_carriers
  } else {
    expect parse(text).site.carriers == Site(carriers).carriers
  }
}

test "each frequency has the names on its own lines, in the list's order" (lines: List<Line>) {
  // Few frequencies, so that they repeat.
  crowded = lines.map(line => {
    carrier = line.carrier.map(drawn => Carrier { ..drawn, frequency: 1 + drawn.frequency % 3 })
    Line { ..line, carrier }
  })

  names = parse("{text_of(crowded)}4 0").names
  for frequency in 1..=4 {
    var expected = List<Text>()
    for line in crowded {
      if line.carrier?.frequency == frequency and line.name is not :unnamed {
        expected.push_unique(line.name.words)
      }
    }

    expect names.at(frequency) == expected
  }
}

test "a bad line among them is refused by its number" (before: List<Line>, after: List<Line>) {
  // A CR and then an empty line's LF make one CR LF.
  start = text_of(before)
  expected = 1 + start.count("\r") + start.count("\n") - start.count("\r\n")
  _ = parse("{start}2000 12.5\n{text_of(after)}") catch problem {
    expect problem == :bad_line(expected, :bad_guard)
    return
  }

  panic("it was accepted")
}

// What may come before the digits of a frequency or a guard.
table Prefix | chars: Str {
  bare       | ""
  plus       | "+"
  zeros      | "00"
  minus      | "-"
}

// A carrier's line with no comment and no ending, in any of the ways that it can be written.
data Spelling { carrier: Carrier, prefixes: (Prefix, Prefix), name: Name, gaps: [Spacing; 4] }

fn Spelling.content(self) -> Text {
  // The only number that can have a minus is a guard of 0.
  sign = if @prefixes.0 is :minus { "" } else { @prefixes.0.chars }
  guard = if @prefixes.1 is :minus { 0 } else { @carrier.guard }
  [start, middle, after, end] = @gaps
  name = if @name is :unnamed { "" } else { "{after.chars} {@name.words}" }
  "{start.chars}{sign}{@carrier.frequency}{middle.chars} {@prefixes.1.chars}{guard}{name}{end.chars}"
}

// The number of the line that's refused, if one is.
fn refused_line(text: Str) -> Int? {
  _ = parse(text) catch :bad_line(number, _) { return number }
  none
}

test "carriers' lines that run together never pass as one" (
  first: Spelling,
  second: Spelling,
  more: List<Spelling>,
  comment: Comment,
) {
  lines = ([first, second] + more).map(line => line.content())
  expect parse(lines.join("\n")).site.carriers.size == lines.size

  // A list that's joined to another may begin with a byte-order mark.
  joint = each("", "\u{feff}")
  expect refused_line(lines[..2].join(joint) + comment.chars) == 1
  expect refused_line(lines.join(joint) + comment.chars) == 1
}

test "a line is refused if a space splits its frequency or its guard" (
  carrier: Carrier,
  name: Name,
  place: Size,
) {
  numbers = "{carrier.frequency} {carrier.guard}"
  at = 1 + place % (numbers.size - 1)
  if numbers[at - 1] == ' ' or numbers[at] == ' ' { return }

  space = each(" ", "\t", "\u{a0}", " \u{202f}", " \u{200b} ")
  expect refused_line("{numbers[..at]}{space}{numbers[at..]} {name.words}") == 1
}

test "a line is refused if its guard is in another unit" (
  carrier: Carrier,
  name: Name,
  capitals: [Bool; 3],
) {
  var unit = ""
  for i, letter in each("hz", "mhz", "ghz").bytes {
    unit.push(if capitals[i] { letter.upper_ascii() } else { letter })
  }

  space = each("", " ", "\u{a0}", " \u{a0}")
  expect refused_line("{carrier.frequency} {carrier.guard}{space}{unit} {name.words}") == 1
}

test "a list is refused if any stretch of it has turned to NULs" (
  first: Spelling,
  rest: List<Spelling>,
  place: Size,
  length: Size,
) {
  var chars = ([first] + rest).map(line => line.content()).join("\n").char_list()
  start = place % chars.size
  for at in start..=start + length % (chars.size - start) { chars[at] = '\u{0}' }
  expect refused_line(chars.map(char => "{char}").join("")) is not none
}

test "any text is read or refused, without a panic" (text: Text) {
  _ = parse(text) catch _ { return }
}
