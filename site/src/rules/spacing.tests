fn word(letters: Str) -> Word { Word.of(letters.bytes) else panic("not a word") }

test "a word goes into a gap and leaves its neighbors alone" {
  expect stamped("AN     OWL", 3, word("OLD")) == "AN OLD OWL".bytes
  expect stamped("   ", 0, word("OLD")) == "OLD".bytes
}

test "a word takes the place of those that it overlaps or runs into" {
  expect stamped("AN OLD OWL", 4, word("I")) == "AN  I  OWL".bytes
  expect stamped("AN OLD OWL", 2, word("I")) == "  I    OWL".bytes
  expect stamped("AN OLD OWL", 3, word("GRAY")) == "AN GRAY   ".bytes
}

test "erasing takes whole words" {
  expect erased("AN OLD OWL", Span { start: 4, end: 4 }) == "AN     OWL".bytes
  expect erased("AN OLD OWL", Span { start: 10, end: 10 }) == "AN OLD    ".bytes
  expect erased("AN     OWL", Span { start: 4, end: 4 }) == "AN     OWL".bytes
}
