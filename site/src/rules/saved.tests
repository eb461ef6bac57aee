import ./drawing { Drawing }

fn sample() -> Sheet {
  var sheet = Sheet("Dusk", Drawing.of((x, _) => F64(x) / 180.0), :miniature, :half)
  sheet.type_word(1, 2, "LILT")
  sheet.type_word(1, 24, "MEMBER")
  sheet
}

test "a sheet comes back as it was" {
  sheet = sample()
  expect restore(save(sheet)) == sheet
}

test "what isn't a word, or runs off the row, is left out" {
  var saved = save(sample())
  saved.rows[1].text = " OWL MMMM é CAT             MEMBER"
  sheet = restore(saved) else panic("it should be restored")
  expect sheet.rows[1].cells.trim_end() == " OWL         CAT".bytes
}

test "a picture of the wrong shape isn't restored" {
  var saved = save(sample())
  saved.rows[3].shades = "123"
  expect restore(saved) is none
  expect restore(SavedSheet { title: "Nobody", rows: [] }) is none
}
