test "case, spacing, invisible characters and encoding don't change a reading" {
  spelled = each(
    "Pâté Mix",
    "PÂTÉ MIX",
    " pâté  mix\t",
    "pâté\u{a0}mix",
    "pâtémix",
    "pa\u{302}te\u{301} mix",
  )
  invisible = each("", "\u{200b}", "\u{ad}", "\u{200e}", "\u{feff}")
  expect reading(invisible + spelled + invisible) == reading("pâté mix")
}

test "a letter, an accent or a digit changes a reading" {
  (one, other) = each(("dog", "dogs"), ("pâté", "pate"), ("stage 1", "stage 2"), ("犬", "猫"))
  expect reading(one) != reading(other)
}

expect find_two_spellings(["calcium", "Ca", "boeuf", "bœuf", "チキン", "ﾁｷﾝ"]) is none
expect find_two_spellings(["dog", "cat", "dog"]) is none
expect find_two_spellings(["dog", "cat", "Cat", "Dog"]) == ("cat", "Cat")

fn characters_where(is_wanted: fn(Char) -> Bool) -> List<Char> {
  var found = List<Char>()
  for code in 0..=0x10ffff {
    if Char.of(u32(code)) is some(c) and is_wanted(c) { found.push(c) }
  }

  found
}

fn is_unseen(c: Char) -> Bool {
  Int(c) is 0..=0x1f | 0x7f..=0x9f or c.is_space() or unicode.is_default_ignorable(c)
}

test "no unseen character changes a reading, even between a letter and its accent" {
  for c in characters_where(is_unseen) { expect reading("{c}pa{c}\u{302}té{c}") == reading("pâté") }
}

test "a name is blank exactly if all of it is unseen" {
  for c in characters_where(_ => true) { expect (Name.of(" {c}") is none) == is_unseen(c) }
}

fn has_case(c: Char) -> Bool { unicode.is_upper(c) or unicode.is_lower(c) }

test "every letter reads the same in either case, by the usual rules or by Turkish ones" {
  for c in characters_where(has_case) {
    apart = unicode.nfd("{c}")
    spellings: List<Text> = [
      apart,
      unicode.upper("{c}"),
      unicode.lower("{c}"),
      unicode.nfc(unicode.upper(apart.replace("i", "İ"))),
      unicode.nfc(unicode.lower(apart.replace("I", "ı"))),
    ]

    for spelled in spellings { expect reading(spelled) == reading("{c}") }
  }
}

// The grave, acute, circumflex, tilde, macron, breve, dot above, diaeresis, hook, ring, caron, both
// breathings, horn, dot below, cedilla, ogonek and perispomeni.
const accents = "\u{300}\u{301}\u{302}\u{303}\u{304}\u{306}\u{307}\u{308}\u{309}\u{30a}\u{30c}\u{313}\u{314}\u{31b}\u{323}\u{327}\u{328}\u{342}"

test "an accent changes a reading, unless it's on a Greek letter or is the dot of an i" {
  for letter in characters_where(unicode.is_upper) {
    script = unicode.script(letter)
    if script is not :latin | :cyrillic | :greek { continue }

    is_an_i = unicode.nfd("{letter}").starts_with("I")
    for accent in accents.chars {
      is_ignored = script is :greek or (is_an_i and accent == '\u{307}')
      expect (reading("α{letter}{accent}ω") == reading("α{letter}ω")) == is_ignored
    }
  }
}
