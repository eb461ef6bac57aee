// WEB fits the first three cells exactly, and ILL the last three.
fn sample() -> Row { Row([9, 8, 8, 0, 1, 1, 1]) }

test "a row's score follows what's typed" {
  var row = sample()
  expect row.score() == Score { error: 28, lowest: 0, untyped: 28 }
  row.type_word(0, "WEB")
  expect row.score().error == 3 and row.score().percent() == 89
  row.type_word(4, "ILL")
  expect row.cells == "WEB ILL".bytes and row.score().is_perfect()
  row.erase_word(1)
  expect row.cells == "    ILL".bytes
}

test "a word has to be in the list, and to end within the row" {
  var row = sample()
  expect row.type_word(0, "MMM") fails Refusal.unknown_word
  expect row.type_word(0, "WEB ILL") fails Refusal.unknown_word
  expect row.type_word(5, "ILL") fails Refusal.too_long
  expect row.is_blank()
}

test "a new word takes the place of those that it touches, and of no others" {
  var row = Row(List.filled(14, 5))
  for (start, word) in [(0, "AN"), (3, "OLD"), (7, "OWL"), (11, "ATE")] {
    row.type_word(start, word)
  }

  // It overlaps OLD, and leaves no space before OWL.
  row.type_word(5, "ME")
  expect row.cells == "AN   ME    ATE".bytes
}

test "erasing at a space leaves the words beside it" {
  var row = sample()
  row.type_word(0, "WEB")
  row.erase_word(3)
  row.erase_word(7)
  expect row.cells == "WEB    ".bytes
}

test "the machine's row isn't scored, and can't be changed until it's cleared" {
  var row = sample()
  row.hand_to_machine()
  expect row.score().is_perfect() and not row.is_scored()
  expect row.type_word(0, "I") fails Refusal.machines_row
  expect row.erase_word(0) fails Refusal.machines_row
  row.clear()
  expect row.is_blank() and row.is_scored()
}

test "a row that's best left bare isn't scored" { expect not Row([0, 0, 0]).is_scored() }

fn Row.fix(edit self, fixed: [u8]) { @refit(copy @shades, fixed) }

fn with_lil() -> Row {
  var row = sample()
  row.fix("    LIL")
  row
}

test "a row with only its message is bare paper" {
  var row = with_lil()
  expect row.is_blank() and row.score() == Score { error: 25, lowest: 0, untyped: 25 }
  row.fix("WEB LIL")
  expect row.is_blank() and not row.is_scored()
}

test "a message word can't be typed over, run into or erased" {
  var row = with_lil()
  for (start, word) in [(0, "WEBS"), (1, "WEB"), (3, "I"), (4, "ILL"), (6, "I")] {
    expect row.type_word(start, word) fails Refusal.meets_message
  }

  expect row.type_word(0, "LIL") fails Refusal.unknown_word
  expect row.erase_word(each(4..7)) fails Refusal.message_word
  expect row == with_lil()
  row.type_word(0, "WEB")
  expect row.cells == "WEB LIL".bytes
}

test "handing a row over and clearing it leave its message" {
  var row = with_lil()
  row.hand_to_machine()
  expect row.cells == "WEB LIL".bytes
  row.fix("MUM    ")
  expect row.cells == "MUM ILL".bytes and row.typist == :machine
  row.clear()
  expect row.cells == "MUM    ".bytes
}

test "a message replaces the words that it touches, and leaves blank cells when it goes" {
  var row = Row(List.filled(14, 5))
  for (start, word) in [(0, "AN"), (3, "OLD"), (7, "OWL"), (11, "ATE")] {
    row.type_word(start, word)
  }

  row.fix("     ME       ")
  expect row.cells == "AN   ME    ATE".bytes
  row.fix("  Z      Z    ")
  expect row.cells == "  Z      Z ATE".bytes
  row.fix(ink.blank(14))
  expect row.cells == "           ATE".bytes
}

test "the words in a message's way are just those that it replaces" {
  var row = Row(List.filled(14, 5)), fixed = ink.blank(14)
  words: List<(Size, Text)> = [(0, "AN"), (3, "OLD"), (7, "I"), (10, "OWLS")]
  for (start, word) in words { row.type_word(start, word) }
  for column in [each(0..14), each(0..14)] { fixed[column] = 'Z' }
  in_way = row.words_in_way_of(fixed).map(span => row.cells[span.start..span.end].utf8_lossy())
  row.fix(fixed)
  expect in_way == words.map(it => it.1).filter(word => not row.cells.contains(word))
}
