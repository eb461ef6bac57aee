import ./drawing { Drawing }

// All but the first two columns are black, and the player has the odd rows.
fn sample() -> Typewriter {
  Typewriter(
    Sheet("Night", Drawing.of((x, _) => if x < 12 { 0.0 } else { 1.0 }), :miniature, :half)
  )
}

fn place(typewriter: Typewriter) -> (Int, Int) { (typewriter.row, typewriter.column) }

test "it starts where the picture does, on the player's first row" {
  expect place(sample()) == (1, 2)
}

test "backspace takes the space after a word, and then the whole word" {
  var typewriter = sample()
  typewriter.type_word("WEB")
  expect place(typewriter) == (1, 6)
  typewriter.backspace()
  expect place(typewriter) == (1, 5) and not typewriter.current().is_blank()
  typewriter.backspace()
  expect place(typewriter) == (1, 2) and typewriter.current().is_blank()
}

test "a word may end at the edge, and the caret doesn't wrap to the next row" {
  var typewriter = sample()
  typewriter.go_to(1, 27)
  typewriter.type_word("WEB")
  expect place(typewriter) == (1, 30)
  expect typewriter.type_word("I") fails Refusal.too_long
}

test "the carriage returns past the machine's rows, and stops at the last of the player's" {
  var typewriter = sample()
  expect typewriter.carriage_return() and place(typewriter) == (3, 2)
  typewriter.go_to(25, 9)
  expect not typewriter.carriage_return() and place(typewriter) == (25, 9)
}

test "the caret stays on the sheet" {
  var typewriter = sample()
  typewriter.go_to(-1, -1)
  typewriter.backspace()
  expect place(typewriter) == (0, 0)
  typewriter.go_to(99, 99)
  typewriter.delete()
  expect place(typewriter) == (26, 30)
}
