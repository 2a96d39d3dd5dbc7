// Names are matched exactly, so two that a person would take for one mustn't both be in use.
import unicode

// Two names have the same reading if they differ only in case, spacing, invisible characters or the
// way that an accent is encoded.
pub fn reading(name: Str) -> Text {
  claim never panics

  var visible = ""
  for c in name.chars {
    if not c.is_space() and not unicode.is_default_ignorable(c) { visible.push_char(c) }
  }

  unicode.name_key(visible)
}

pub spec fn has_one_spelling_each(names: [Text]) -> Bool {
  every one in names {
    every other in names {
      if reading(one) == reading(other) { one == other }
    }
  }
}

// Returns the first two spellings that are found of one name.
pub fn find_two_spellings(names: [Text]) -> (Text, Text)? {
  claim never panics
  claim (result is none) == has_one_spelling_each(names)

  var spellings = Map<Text, Text>()
  for at, name in names {
    invariant every done in names[..at] { spellings.get(reading(done)) == done }
    invariant every key, first in spellings { names[..at].has(first) and reading(first) == key }

    first = spellings.get_or_insert(reading(name), name)
    if first != name { return (first, name) }
  }

  none
}
