test "case, spacing, invisible characters and encoding don't change a reading" {
  spelled = each(
    "Pâté Mix",
    "PÂTÉ MIX",
    " pâté  mix\t",
    "pâté\u{a0}mix",
    "pâtémix",
    "pa\u{302}te\u{301} mix",
  )
  invisible = each("", "\u{200b}", "\u{ad}", "\u{200e}", "\u{feff}")
  expect reading(invisible + spelled + invisible) == reading("pâté mix")
}

test "a letter, an accent or a digit does" {
  (one, other) = each(("dog", "dogs"), ("pâté", "pate"), ("stage 1", "stage 2"), ("犬", "猫"))
  expect reading(one) != reading(other)
}

expect find_two_spellings(["dog", "cat", "dog"]) is none
expect find_two_spellings(["dog", "cat", "Cat", "Dog"]) == ("cat", "Cat")
