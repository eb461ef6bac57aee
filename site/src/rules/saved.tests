import ./drawing { Drawing }
import ./vocabulary

fn sample() -> Sheet {
  var sheet = Sheet("Dusk", Drawing.of((x, _) => F64(x) / 180.0), :miniature, :half)
  sheet.type_word(1, 2, "LILT")
  sheet.type_word(1, 24, "MEMBER")
  sheet
}

test "a sheet comes back as it was" {
  sheet = sample()
  expect decode(encode(sheet)) == sheet
  expect outline(encode(sheet)) == Outline { title: "Dusk", format: :miniature }
}

test "what isn't a word, or runs off the row, is left out" {
  var saved = save(sample())
  saved.rows[1].text = " OWL MMMM é CAT             MEMBER"
  sheet = restore(saved) else panic("it should be restored")
  expect sheet.rows[1].cells.trim_end() == " OWL         CAT".bytes
}

test "a picture of the wrong shape isn't restored" {
  var saved = save(sample())
  saved.rows[3].shades = "123"
  expect restore(saved) is none and outline(json.encode(saved)) is none
  expect restore(SavedSheet { title: "Nobody", rows: [] }) is none
}

type Column = Int where 0 <= it < 12
type Edits = List<(Column, u16)> where it.size <= 6

test "any row comes back as it was" (picture: List<Shade>, edits: Edits, is_machines: Bool) {
  var row = Row(List.filled_by(12, column => picture.get(column) else 0))
  for (start, pick) in edits {
    word = vocabulary.words[pick % vocabulary.words.size]
    if start + word.size <= 12 { row.type_word(start, word) }
  }

  if is_machines { row.hand_to_machine() }
  expect restore_row(save_row(row)) == row
}

test "a row that's been edited by hand keeps its picture, and gains no letters" (text: Text) {
  row = restore_row(SavedRow { shades: "0123456789", text, is_machines: false })
  expect row.shades == [0, 1, 2, 3, 4, 5, 6, 7, 8, 9]
  for column, letter in row.cells { expect letter == space or letter == text[column] }
}
