// A sheet as it's kept in the browser. The benchmarks aren't kept. The words are typed again when
// it's read, and the message is placed again, so an edited or outdated save can't break the rules.
import json { Json }
import ./drawing { Format }
import ./ink { Shade, space }
import ./message { Message, MessageWord }
import ./placing { Picture, Survey }
import ./row { Row }
import ./sheet { Sheet }
import ./tone { Tone, toned }

pub data SavedSheet { title: Text, rows: List<SavedRow>, message: Text? = none, tone: Int? = none }
SavedSheet is Json { is_saved = true }

// `shades` has a digit for each cell, as it is at tone 0. `text` has the typist's words and `fixed`
// the message's. So a message is saved twice over, and damage to either copy shows.
pub data SavedRow { shades: Text, text: Text, is_machines: Bool, fixed: Text? = none }
SavedRow is Json

pub fn encode(sheet: Sheet) -> Text { json.encode(save(sheet)) }

pub fn decode(text: Str) -> Sheet? { restore(try json.try_decode<SavedSheet>(text)) }

// So after a reload, every tone still gives the picture that it did.
pub proof fn tone_comes_back(sheet: Sheet) {
  claim if decode(encode(sheet)) returns some(restored) {
    restored.starting == sheet.starting and restored.tone == sheet.tone
  }
}

// What can be told of a sheet without the search for its benchmarks.
pub data Outline { title: Text, format: Format, message: Message = [] }

pub fn outline(text: Str) -> Outline? {
  // So the shelf calls a save unreadable exactly when it can't be opened.
  claim if decode(text) returns sheet { (result is none) == (sheet is none) }

  saved = try json.try_decode<SavedSheet>(text)
  if saved.checked_tone() is none { return none }
  Outline { title: saved.title, format: try saved.format(), message: try saved.whole_message() }
}

fn SavedSheet.format(self) -> Format? {
  Format.all.first_where(
    format => format.rows == @rows.size and @rows.all(row => row.picture().size == format.columns)
  )
}

// There's none if it's out of range.
fn SavedSheet.checked_tone(self) -> Tone? { Tone.of(@tone else 0) }

// There's none if it's damaged. The rows that hold it are proof that it fits.
fn SavedSheet.whole_message(self) -> Message? {
  var words = List<MessageWord>()
  for row in @rows {
    fixed = row.fixed else continue
    if fixed.size > row.picture().size { return none }
    for letters in fixed.bytes.words() { words.push(try MessageWord.of(letters)) }
  }

  found = try Message.of(words)
  if message.text(found) != (@message else "") { return none }
  found
}

fn SavedRow.picture(self) -> List<Shade> {
  @shades.bytes.filter_map(digit => Shade.of(Int(digit) - '0'))
}

fn SavedSheet.starting(self) -> Picture { @rows.map(row => row.picture()) }

fn save(sheet: Sheet) -> SavedSheet {
  claim result.starting() == sheet.starting and result.checked_tone() == sheet.tone

  SavedSheet {
    title: sheet.title,
    rows: List.filled_by(
      sheet.rows.size,
      number => save_row(sheet.rows[number], sheet.starting[number]),
    ),
    message: unless_blank(message.text(sheet.message)),
    tone: if sheet.tone == 0 { none } else { sheet.tone },
  }
}

fn save_row(row: Row, starting: [Shade]) -> SavedRow {
  claim result.picture() == starting

  SavedRow {
    shades: digits(starting),
    text: row.typed().utf8_lossy(),
    is_machines: row.typist == :machine,
    fixed: unless_blank(row.fixed.trim_end().utf8_lossy()),
  }
}

fn digits(shades: [Shade]) -> Text {
  claim result.bytes.filter_map(digit => Shade.of(Int(digit) - '0')) == shades

  var text = ""
  for shade in shades { text.push('0' + u8(shade)) }
  text
}

// A sheet with no message takes no more room than it did before there were messages.
fn unless_blank(text: Text) -> Text? {
  if text.is_empty() { none } else { text }
}

fn restore(saved: SavedSheet) -> Sheet? {
  claim (result is none)
    == (saved.format() is none or saved.whole_message() is none or saved.checked_tone() is none)
  claim if result is some(sheet) {
    sheet.starting == saved.starting() and sheet.tone == saved.checked_tone()
  }

  (format, words, tone) = (try saved.format(), try saved.whole_message(), try saved.checked_tone())
  rows = saved.rows.map(row => restore_row(row, tone))
  prove rows.size == format.rows and rows.all(row => row.shades.size == format.columns)
  var sheet = try Sheet.from_rows(saved.title, rows, saved.starting(), tone)
  if not words.is_empty() {
    sheet.set_message(Survey(sheet.picture()).place(words) else panic("a saved message fits"))
  }

  sheet
}

fn restore_row(saved: SavedRow, tone: Tone) -> Row {
  claim result.shades == toned(saved.picture(), tone)
    and result.fixed == ink.blank(result.shades.size)

  var row = Row(toned(saved.picture(), tone)), start = 0
  for letters in saved.text.bytes.split(space) {
    // A word that's no longer allowed is left out, which is kinder than losing the sheet.
    if not letters.is_empty() {
      row.type_word(start, letters) catch _ {}
    }

    start += letters.size + 1
  }

  if saved.is_machines { row.hand_to_machine() }
  row
}
