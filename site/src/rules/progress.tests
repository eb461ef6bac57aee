import ./drawing { Drawing }
import ./sheet { place, sample }

test "progress counts only the player's rows that need words" {
  // Rows 10 and 11 have three black cells. MEW is off by 1 there, and WE by 1 + 9.
  var sheet = sample(:eyes)
  expect Progress(sheet).rows == 2 and sheet.next_to_improve(0) == 10
  sheet.type_word(10, 0, "MEW")
  sheet.type_word(11, 0, "WE")
  score = Score { error: 11, lowest: 2, untyped: 54 }
  expect Progress(sheet) == Progress { rows: 2, begun: 2, matched: 1, score }
  expect sheet.next_to_improve(0) == 11 and sheet.next_to_improve(12) is none
  sheet.type_word(11, 0, "MEW")
  expect Progress(sheet).is_perfect()
}

test "a blank drawing leaves nothing to win" {
  progress = Progress(Sheet("Snow", Drawing.blank(), :miniature, :whole))
  expect progress.rows == 0 and not progress.is_perfect()
}

test "a stray word in a bare row spoils a perfect sheet" {
  var sheet = sample(:eyes)
  sheet.type_word(10, 0, "MEW")
  sheet.type_word(11, 0, "MEW")
  sheet.type_word(12, 0, "OOZE")
  expect Progress(sheet).rows == 3 and not Progress(sheet).is_perfect()
}

test "the player's last row makes a sheet perfect, unless it's handed to the machine too" {
  var sheet = sample(:eyes)
  sheet.type_word(10, 0, "MEW")
  sheet.hand_row_to_machine(11)
  expect Progress(sheet).rows == 1 and Progress(sheet).is_perfect()
  sheet.hand_row_to_machine(10)
  expect Progress(sheet).rows == 0 and not Progress(sheet).is_perfect()
}

test "a row with only its message words isn't begun" {
  var sheet = sample(:whole)
  sheet.set_message(place(sheet, "m"))

  // On bare paper M costs 9. In the corner it would leave two black cells off by 9 and 3.
  expect sheet.rows[0].cells.trim_end() == "    M".bytes
  expect Progress(sheet).rows == 12 and Progress(sheet).begun == 0
}
