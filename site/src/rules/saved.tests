import ./drawing { Drawing }
import ./vocabulary

fn sample() -> Sheet {
  var sheet = Sheet("Dusk", Drawing.of((x, _) => F64(x) / 180.0), :miniature, :half)
  sheet.type_word(1, 2, "LILT")
  sheet.type_word(1, 24, "MEMBER")
  sheet
}

test "a sheet comes back as it was" {
  sheet = sample()
  expect decode(encode(sheet)) == sheet
  expect outline(encode(sheet)) == Outline { title: "Dusk", format: :miniature }
}

test "what isn't a word, or runs off the row, is left out" {
  var saved = save(sample())
  saved.rows[1].text = " OWL MMMM é CAT             MEMBER"
  sheet = restore(saved) else panic("it should be restored")
  expect sheet.rows[1].cells.trim_end() == " OWL         CAT".bytes
}

test "a picture of the wrong shape isn't restored" {
  var saved = save(sample())
  saved.rows[3].shades = "123"
  expect restore(saved) is none and outline(json.encode(saved)) is none
  expect restore(SavedSheet { title: "Nobody", rows: [] }) is none
}

type Column = Int where 0 <= it < 12
type Edits = List<(Column, u16)> where it.size <= 6

test "any row comes back as it was" (
  picture: List<Shade>,
  tone: Tone,
  edits: Edits,
  is_machines: Bool,
) {
  starting: List<Shade> = List.filled_by(12, column => picture.get(column) else 0)
  var row = Row(toned(starting, tone))
  for (start, pick) in edits {
    word = vocabulary.words[pick % vocabulary.words.size]
    if start + word.size <= 12 { row.type_word(start, word) }
  }

  if is_machines { row.hand_to_machine() }
  expect restore_row(save_row(row, starting), tone) == row
}

test "a row that's been edited by hand keeps its picture, and gains no letters" (text: Text) {
  row = restore_row(SavedRow { shades: "0123456789", text, is_machines: false }, 0)
  expect row.shades == [0, 1, 2, 3, 4, 5, 6, 7, 8, 9]
  for column, letter in row.cells { expect letter == space or letter == text[column] }
}

fn with_message() -> Sheet {
  var sheet = sample()
  words = message.read("Happy birthday to my dear Dad") catch _ { panic("not a message") }
  sheet.set_message(Survey(sheet.picture()).place(words) else panic("it should fit"))
  sheet
}

test "a message comes back with its sheet, and a sheet with none is saved as it used to be" {
  sheet = with_message()
  expect decode(encode(sheet)) == sheet and outline(encode(sheet))?.message == sheet.message
  expect not encode(sample()).contains("message") and not encode(sample()).contains("fixed")
}

test "a save whose message is damaged isn't restored" {
  text = encode(with_message())
  (part, damage) = each(
    ("HAPPY", "H4PPY"),
    ("HAPPY", "happy"),
    ("HAPPY", "HÄPPY"),
    ("HAPPY", "H".repeat(31)),
    ("TO MY DEAR DAD", "TO MY DEAR DAM"),
    ("HAPPY BIRTHDAY TO MY DEAR DAD", "BIRTHDAY HAPPY TO MY DEAR DAD"),
    ("HAPPY BIRTHDAY TO MY DEAR DAD", ""),
    (`"HAPPY BIRTHDAY TO MY DEAR DAD"`, "null"),
    (`"HAPPY BIRTHDAY TO MY DEAR DAD"`, "7"),
    (`"message"`, `"massage"`),
    (`"fixed"`, `"fined"`),
  )

  expect text.contains(part)
  expect decode(text.replace(part, damage)) is none and outline(text.replace(part, damage)) is none
}

test "a save with 41 words in its message isn't restored, and one with 40 is" {
  var saved = save(sample())
  count = each(40, 41)
  for at in 0..count {
    saved.rows[at / 2].fixed = if at % 2 == 0 { "I" } else { "I I" }
  }

  saved.message = "I ".repeat(count).trim()
  expect (restore(saved) is none) == (count == 41)
}

test "a message that's been moved by hand goes back to its best place" {
  var saved = save(with_message())
  for edit row in saved.rows { row.fixed = none }
  saved.rows[20].fixed = saved.message
  expect restore(saved) == with_message()
}

test "a tone comes back with its sheet, and so do the shades that it held at 1 or 9" {
  var before = each(sample(), with_message())

  // MEMBER would be in the message's way at -2.
  before.erase_word(1, 24)
  var sheet = copy before
  sheet.set_tone(each(-2, 2))
  var restored = decode(encode(sheet)) else panic("it should be restored")
  expect restored == sheet
  restored.set_tone(0)
  expect restored == before
}

test "a sheet at tone 0 is saved as it used to be" { expect not encode(sample()).contains("tone") }

test "a save whose tone is out of range, or isn't a whole number, isn't restored" {
  text = json.encode(SavedSheet { ..save(sample()), tone: 2 })
  tone = each("3", "-3", "258", "1.5", "99999999999999999999", `"dark"`)
  damaged = text.replace(`"tone":2`, `"tone":` + tone)
  expect outline(text) is not none and decode(damaged) is none and outline(damaged) is none
}
