fn names_of(entries: [(Frequency, Text)]) -> Names {
  var names = Names()
  for (frequency, name) in entries { names.add(frequency, name) }
  names
}

test "blanks around a name are dropped, and those between its words become one space" {
  blank = each(" ", "\t  ", "\u{a0}", "\u{3000}", " \u{200b} ")
  expect tidy_name("{blank}Météo{blank}nord{blank}") == "Météo nord"
  expect tidy_name(blank) is none
}

test "a name in any alphabet is shown as it's spelled" {
  // The Persian word has a zero-width non-joiner, and à ends in the same byte as a no-break space.
  name = each("fire & rescue", "channel 16", "Скорая помощь", "消防", "آتش\u{200c}نشانی", "voilà")
  expect tidy_name(name) == name
  expect names_of([(1000, name)]).label(1000) == "1000 ({name})"
}

test "the only numbers that have a minus are the ways to write a guard of 0" {
  expect is_number(each("-0", "-00", "-{"0".repeat(30)}"))
  expect not is_number(each("-", "-1", "-01", "-10", "--0", "-+0", "-0.0", "0-"))
}

test "a frequency has each of its own names once, in the order that they came" {
  names = names_of([(1000, "paging"), (2000, "fire"), (1000, "hospital"), (1000, "paging")])
  expect names.label(1000) == "1000 (paging, hospital)"
  expect names.label(2000) == "2000 (fire)"
  expect names.label(1001) == "1001"
}

test "names differ unless they have the same characters, and frequencies may share one" {
  names = names_of([(1000, "fire dept"), (1000, "fire"), (1000, "Fire"), (2000, "fire")])
  expect names.label(1000) == "1000 (fire dept, fire, Fire)"
  expect names.label(2000) == "2000 (fire)"
}

test "a name can't send commands to the terminal" {
  control = each("\u{1b}", "\u{8}", "\u{9b}", "\u{202e}")
  expect names_of([(1000, "a{control}b")]).label(1000) == "1000 (a\u{fffd}b)"
}
