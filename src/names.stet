// What makes a carrier's name, what refuses one, and which names each frequency has. Names are kept
// apart from the Site, so no verdict, hit or picture can depend on one.
//
// A function whose name ends in `_spec` is the claims' wording of the code that follows it. The two
// are kept apart, so that one mistake can't change both.
import printf
import unicode
import ./site { Frequency }

// Drops the blanks around a name, and leaves one space between its words. Returns none if it has
// no words.
pub fn tidy_name(written: Str) -> Text? {
  // A joiner within a word is part of its spelling, but one that stands alone is just a blank.
  words = unicode.words(written).filter(word => not word.is_blank())
  if words.is_empty() { none } else { words.join(" ") }
}

// After the guard, one of these would change what it means.
const units: List<Text> = ["Hz", "MHz", "GHz"]

// Whatever reads as 0 is a number, since it would pass for a guard.
spec fn is_number_spec(word: [u8]) -> Bool {
  parsed_int(word) == 0
    or ((any byte in word { byte is '0'..='9' })
      and every byte in word { byte is '0'..='9' | '.' | ',' | '+' })
}

// Any guard has to be a number, or its line could run into the one before it unnoticed. The only
// guard that can have a minus is 0, as in -0 or -00.
fn is_number(word: [u8]) -> Bool {
  claim result == is_number_spec(word)

  if word.strip_prefix("-") is some(digits) {
    proof only_zeros_make_zero(digits)
    return not digits.is_empty() and digits.all(byte => byte == '0')
  }

  word.any(byte => byte.is_digit()) and word.all(byte => byte is '0'..='9' | '.' | ',' | '+')
}

proof fn only_zeros_make_zero(digits: [u8]) {
  claim (value_of_digits(digits, 10) == 0) == every byte in digits { byte == '0' }

  if digits.size > 0 { only_zeros_make_zero(digits[..digits.size - 1]) }
}

// Whether a name may be the rest of the guard, the remains of another line, or damage.
pub spec fn has_slip_spec(name: [u8]) -> Bool {
  words = name.word_list()
  has_unit = words.first() is some(first) and any unit in units { first.equals_no_case_ascii(unit) }
  has_split_number = any i in 0..words.size {
    is_number_spec(words[i]) and (i == 0 or words[i - 1].last() is some('0'..='9'))
  }

  has_unit or has_split_number or name.has(0)
}

pub type Slip = nul | unit | number

// A name that has a slip is refused, since accepting it could lose a carrier or change its guard.
pub fn find_slip(name: Str) -> Slip? {
  claim (result is not none) == has_slip_spec(name)

  if name.has(0) { return :nul }

  words = name.words().list()
  if words.first() is some(first) and units.any(unit => first.bytes.equals_no_case_ascii(unit)) {
    return :unit
  }

  for i, word in words {
    // The first word follows the guard.
    follows_digit = i == 0 or words[i - 1].bytes.last() is some('0'..='9')
    if follows_digit and is_number(word) { return :number }
  }

  none
}

// A Set keeps its names in the order that they were added.
pub type Names { by_frequency: Map<Frequency, Set<Text>> }

pub fn Names.new() -> Names {
  claim every frequency: Frequency { result.at(frequency).is_empty() }

  Names { by_frequency: Map() }
}

pub fn Names.add(edit self, frequency: Frequency, name: Str) {
  spec before = (old self).at(frequency)
  claim @at(frequency) == if before.has(name) { before } else { before + [name] }
  claim every other: Frequency { other == frequency or @at(other) == (old self).at(other) }

  @by_frequency.get_or_insert(frequency, Set()).add(name)
}

pub fn Names.at(self, frequency: Frequency) -> List<Text> {
  claim result.all_distinct(name => name)

  names = @by_frequency.get(frequency) else return []
  names.keys()
}

// A frequency, followed by any names that it has.
pub fn Names.label(self, frequency: Frequency) -> Text {
  names = @at(frequency)
  if names.is_empty() { return "{frequency}" }
  "{frequency} ({printf.replace_control_chars(names.join(", "))})"
}
