// Names are matched exactly, so two that a person would take for one mustn't both be in use.
import unicode

// Two names have the same reading if they differ only in case, spacing, invisible characters or the
// way that an accent is encoded.
pub fn reading(name: Str) -> Text {
  claim never panics

  var visible = ""
  for c in name.chars {
    if not c.is_space() and not unicode.is_default_ignorable(c) { visible.push_char(c) }
  }

  unicode.name_key(visible)
}
