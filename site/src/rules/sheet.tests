import ./drawing
import ./placing { Survey }

// The first three cells are black in the top 12 of a miniature's 27 rows.
pub fn sample(share: Share) -> Sheet {
  corner = Drawing.of((x, y) => if x < 18 and y < 96 { 1.0 } else { 0.0 })
  Sheet("Corner", corner, :miniature, share)
}

fn players_rows(sheet: Sheet) -> List<Int> {
  var numbers = List<Int>()
  for number, row in sheet.rows {
    if row.typist == :player { numbers.push(number) }
  }

  numbers
}

test "the machine types the rows that aren't the player's share" {
  expect players_rows(sample(:eyes)) == [10, 11, 12, 13]
  expect players_rows(sample(:half)) == [1, 3, 5, 7, 9, 11, 13, 15, 17, 19, 21, 23, 25]
  expect players_rows(sample(:whole)).size == 27
  expect sample(:half).text().starts_with("MEW\n\nMEW\n\n")
}

pub fn place(sheet: Sheet, text: Str) -> Placing {
  words = message.read(text) catch _ { panic("not a message") }
  Survey(sheet.picture()).place(words) else panic("it should fit")
}

test "a message replaces the player's words in its way, and the machine types around it" {
  var sheet = sample(:half)
  for (row, start, word) in [(1, 0, "I"), (1, 3, "AM"), (1, 6, "ILL"), (3, 0, "MEW")] {
    sheet.type_word(row, start, word)
  }

  // Only the player's I and AM count, though the machine loses its MEW in the first row.
  placing = place(sheet, "mmm www")
  expect sheet.words_in_way_of(placing)
    == [WordInRow { word: "I", row: 1 }, WordInRow { word: "AM", row: 1 }]
  sheet.set_message(placing)
  expect sheet.text().starts_with("MMM\nWWW   ILL\nMEW\nMEW\n")
  expect sheet.score().lowest == placing.error
    and players_rows(sheet) == players_rows(sample(:half))

  // The message's own words aren't in the way of the next.
  expect sheet.words_in_way_of(place(sheet, "mwm wmw")).is_empty()
  sheet.set_message(place(sheet, ""))
  expect sheet.text().starts_with("MEW\n      ILL\nMEW\nMEW\n")
}

test "a tone keeps the player's words, and the machine types its rows afresh" {
  var sheet = sample(:half)
  sheet.type_word(1, 0, "MEW")
  before = copy sheet
  sheet.set_tone(-2)
  expect sheet.rows[0].shades[..4] == [7, 7, 7, 0] and sheet.rows[0].score().error == 1
  expect sheet.rows[1].cells == before.rows[1].cells and sheet.rows[1].score().error == 5
  expect players_rows(sheet) == players_rows(before)

  // Black can get no darker, and that isn't held against it on the way back.
  for tone in [Tone(2), 0] { sheet.set_tone(tone) }
  expect sheet == before
}

// Row 1 begins 999 and row 2 begins 777. So RAG, which is 767, suits row 2 until the tone is -2.
fn two_patches() -> Sheet {
  patches = Drawing.of((x, y) => if x >= 18 or y >= 16 { 0.0 } else if y < 8 { 1.0 } else { 0.78 })
  var sheet = Sheet("Patches", patches, :miniature, :whole)
  sheet.set_message(place(sheet, "rag"))
  sheet
}

test "the message moves to its best place for the tone, and back again" {
  var sheet = two_patches()
  sheet.type_word(0, 4, "OWL")
  sheet.type_word(1, 4, "I")
  before = copy sheet
  expect sheet.text().starts_with("    OWL\nRAG I\n")
  sheet.set_tone(-2)
  expect sheet.text().starts_with("RAG OWL\n    I\n")
  expect sheet.score().lowest == place(sheet, "rag").error
  sheet.set_tone(0)
  expect sheet == before
}

test "a tone is refused if the message would overlap or run into a word of the player's" {
  var sheet = two_patches()
  (start, word) = each((0, "RAG"), (0, "I"), (2, "OWL"), (3, "OWL"))
  sheet.type_word(0, start, word)
  before = copy sheet
  expect sheet.set_tone(-2) fails InTheWay { word, row: 0, count: 1 }
  expect sheet == before

  // The machine's words are never in the way.
  sheet.hand_row_to_machine(0)
  sheet.set_tone(-2)
  expect sheet.text().starts_with("RAG\n\n")
}
