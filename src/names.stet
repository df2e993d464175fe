// What the carriers are called. Names are kept apart from the Site, so no verdict, hit or picture
// can depend on one.
import printf
import unicode
import ./site { Frequency }

// A Set keeps its names in the order that they were added.
pub type Names { by_frequency: Map<Frequency, Set<Text>> }

pub fn Names.new() -> Names {
  claim every frequency: Frequency { result.at(frequency).is_empty() }

  Names { by_frequency: Map() }
}

// Drops the blanks around a name, and leaves one space between its words. Returns none if it has
// no words.
pub fn tidy_name(written: Str) -> Text? {
  // A joiner within a word is part of its spelling, but one that stands alone is just a blank.
  words = unicode.words(written).filter(word => not word.is_blank())
  if words.is_empty() { none } else { words.join(" ") }
}

pub fn Names.add(edit self, frequency: Frequency, name: Str) {
  spec before = (old self).at(frequency)
  claim @at(frequency) == if before.has(name) { before } else { before + [name] }
  claim every other: Frequency { other == frequency or @at(other) == (old self).at(other) }

  @by_frequency.get_or_insert(frequency, Set()).add(name)
}

pub fn Names.at(self, frequency: Frequency) -> List<Text> {
  claim result.all_distinct(name => name)

  names = @by_frequency.get(frequency) else return []
  names.keys()
}

// A frequency, followed by any names that it has.
pub fn Names.label(self, frequency: Frequency) -> Text {
  names = @at(frequency)
  if names.is_empty() { return "{frequency}" }
  "{frequency} ({printf.replace_control_chars(names.join(", "))})"
}
