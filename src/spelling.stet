// Names are matched exactly, so two that a person would take for one mustn't both be in use.
import unicode

pub type Name = Text where it.chars.any(is_visible), "can't be blank"

pub fn is_visible(c: Char) -> Bool {
  not c.is_space() and not unicode.is_default_ignorable(c) and unicode.category(c) is not :control
}

// Two names have the same reading if they differ only in case, spacing, invisible characters or the
// way that an accent is encoded. Turkish pairs I with ı and İ with i, so all four are one letter.
// Greek drops its accents in capitals, so those are ignored.
pub fn reading(name: Str) -> Text {
  claim never panics

  var visible = ""
  for c in name.chars {
    if is_visible(c) { visible.push_char(c) }
  }

  // In NFD, each accent is a character of its own that follows its letter.
  var key = "", letter: Char = ' '
  for c in unicode.nfd(unicode.name_key(visible)).chars {
    if unicode.category(c) is not :nonspacing_mark {
      letter = if c == 'ı' { 'i' } else { c }
      key.push_char(letter)
    } else if not is_ignored_on(letter, c) {
      key.push_char(c)
    }
  }

  key
}

const dot_above = '\u{307}'

fn is_ignored_on(letter: Char, accent: Char) -> Bool {
  unicode.script(letter) is :greek or (letter == 'i' and accent == dot_above)
}

pub spec fn has_one_spelling_each(names: [Text]) -> Bool {
  every one in names {
    every other in names {
      if reading(one) == reading(other) { one == other }
    }
  }
}

// Returns the first two spellings that are found of one name.
pub fn find_two_spellings(names: [Text]) -> (Text, Text)? {
  claim never panics
  claim (result is none) == has_one_spelling_each(names)

  var spellings = Map<Text, Text>()
  for at, name in names {
    invariant every done in names[..at] { spellings.get(reading(done)) == done }
    invariant every key, first in spellings { names[..at].has(first) and reading(first) == key }

    first = spellings.get_or_insert(reading(name), name)
    if first != name { return (first, name) }
  }

  none
}
