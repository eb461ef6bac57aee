// A sheet as it's kept in the browser. The benchmarks aren't kept, and the words are typed again
// when it's read, so an edited or outdated save can't break the rules.
import json { Json }
import ./drawing { Format }
import ./ink { Shade, space }
import ./row { Row }
import ./sheet { Sheet }

pub data SavedSheet { title: Text, rows: List<SavedRow> }
SavedSheet is Json { is_saved = true }

// `shades` has a digit for each cell.
pub data SavedRow { shades: Text, text: Text, is_machines: Bool }
SavedRow is Json

pub fn encode(sheet: Sheet) -> Text { json.encode(save(sheet)) }

pub fn decode(text: Str) -> Sheet? { restore(try json.try_decode<SavedSheet>(text)) }

// What can be told of a sheet without the search for its benchmarks.
pub data Outline { title: Text, format: Format }

pub fn outline(text: Str) -> Outline? {
  // So the shelf calls a save unreadable exactly when it can't be opened.
  claim (result is none) == (decode(text) is none)

  saved = try json.try_decode<SavedSheet>(text)
  Outline { title: saved.title, format: try saved.format() }
}

fn SavedSheet.format(self) -> Format? {
  Format.all.first_where(
    format => format.rows == @rows.size and @rows.all(row => row.picture().size == format.columns)
  )
}

fn SavedRow.picture(self) -> List<Shade> {
  @shades.bytes.filter_map(digit => Shade.of(Int(digit) - '0'))
}

fn save(sheet: Sheet) -> SavedSheet {
  SavedSheet { title: sheet.title, rows: sheet.rows.map(save_row) }
}

fn save_row(row: Row) -> SavedRow {
  SavedRow {
    shades: row.shades.map(shade => "{shade}").join(""),
    text: row.cells.utf8_lossy(),
    is_machines: row.typist == :machine,
  }
}

fn restore(saved: SavedSheet) -> Sheet? {
  claim (result is none) == (saved.format() is none)

  format = try saved.format()
  rows = saved.rows.map(restore_row)
  prove rows.size == format.rows and rows.all(row => row.shades.size == format.columns)
  Sheet.from_rows(saved.title, rows)
}

fn restore_row(saved: SavedRow) -> Row {
  claim result.shades == saved.picture()

  var row = Row(saved.picture()), start = 0
  for letters in saved.text.bytes.split(space) {
    // A word that's no longer allowed is left out, which is kinder than losing the sheet.
    if not letters.is_empty() {
      row.type_word(start, letters) catch _ {}
    }

    start += letters.size + 1
  }

  if saved.is_machines { row.hand_to_machine() }
  row
}
