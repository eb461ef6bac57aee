// The whole portrait, as it's being typed.
import ./benchmark { is_best }
import ./drawing { Drawing, Format }
import ./ink { Shade, space, summed_differences }
import ./message { Message }
import ./placing { Picture, Placing, Survey, Typing, error_of, is_lowest, is_typing }
import ./row { Refusal, Row }
import ./score { Score }
import ./spacing { gives_way, words_in }
import ./tone { Tone, toned }
import ./vocabulary { Word }

part sheet_lemmas, sheet_refitting

// How much of a new sheet is left for the player. The machine types the rest.
pub table Share | title: Str {
  eyes          | "Just the eyes"
  half          | "Every other row"
  whole         | "Every row"
  nothing       | "Nothing, just look"
}

fn Share.has(self, row: Int, rows: Int) -> Bool {
  match self {
    :eyes => rows * 14 / 36 <= row < rows * 19 / 36
    :half => row % 2 == 1
    :whole => true
    :nothing => false
  }
}

pub type Sheet {
  pub readonly title: Text,
  pub readonly format: Format,
  pub readonly rows: List<Row>,
  pub readonly message: Message = [],
  // The picture as it was when the portrait was started.
  pub readonly starting: Picture,
  pub readonly tone: Tone = 0,
}
  claim @rows.size == @format.rows
  claim every row in @rows { row.shades.size == @format.columns }
  // The picture depends on the tone, and not on the tones that came before it.
  claim have_tone(@rows, @starting, @tone)
  // Each word of the message is on the sheet once, whole and in reading order.
  claim @rows.flat_map(row => words_in(row.fixed)) == @message
  // It's where a Placing put it, so no other placing would let the machine do better.
  claim @message.is_empty()
    or any placing: Placing { placing.message == @message and follow(@rows, placing) }

pub spec fn have_tone(rows: [Row], starting: [List<Shade>], tone: Tone) -> Bool {
  rows.size == starting.size
    and every number, row in rows { row.shades == toned(starting[number], tone) }
}

// These rows have the placing's picture, and its message words.
spec fn follow(rows: [Row], placing: Placing) -> Bool {
  rows.size == placing.rows.size == placing.picture.size and every number, row in rows {
    row.shades == placing.picture[number] and row.fixed == placing.rows[number]
  }
}

// However else the message were placed, and whatever listed words were typed around it, the error
// would be no lower than the machine's.
pub proof fn no_placing_does_better(sheet: Sheet, other: Typing, picture: [List<Shade>]) {
  require picture == sheet.rows.map(row => row.shades) and not sheet.message.is_empty()
  require is_typing(other, picture, sheet.message, vocabulary.words)
  claim sheet.rows.sum(row => row.best.error) <= error_of(other.cells, picture)

  prove every placing: Placing {
    if placing.message == sheet.message and follow(sheet.rows, placing) {
      sheet.rows.sum(row => row.best.error) <= error_of(other.cells, picture)
    }
  } by {
    rows_reach_placing(sheet.rows, placing)
    prove placing.picture == picture
    prove is_lowest(placing.error, picture, sheet.message, vocabulary.words)
  }
}

// Bare paper stays bare, and no other cell becomes bare.
pub proof fn outline_is_kept(sheet: Sheet) {
  claim every number, row in sheet.rows {
    every column, shade in row.shades { (shade == 0) == (sheet.starting[number][column] == 0) }
  }
}

// Nothing changes a sheet's starting picture, so going back to a tone gives the picture that it
// had.
pub proof fn same_tone_same_picture(earlier: Sheet, later: Sheet) {
  require earlier.starting == later.starting
  claim if earlier.tone == later.tone { earlier.picture() == later.picture() }
  claim if later.tone == 0 { later.picture() == earlier.starting }
}

pub fn Sheet.new(title: Str, drawing: Drawing, format: Format, share: Share) -> Sheet {
  claim result.title == title and result.format == format and result.message.is_empty()
  claim result.tone == 0 and result.starting == drawing.shades(format)
  claim every number, row in result.rows {
    row.shades == drawing.shades(format)[number]
      and (row.typist == :player) == share.has(number, format.rows)
      and if row.typist == :player { row.cells.all(letter => letter == space) }
  }

  picture = drawing.shades(format)
  var rows = List<Row>()
  for number, shades in picture {
    var row = Row(shades)
    if not share.has(number, format.rows) { row.hand_to_machine() }
    rows.push(row)
  }

  proof blank_rows_hold_no_words(rows)
  Sheet { title, format, rows, starting: picture }
}

// There's no sheet unless the rows have the size of one of the formats.
pub fn Sheet.from_rows(
  title: Str,
  take rows: List<Row>,
  take starting: Picture,
  tone: Tone,
) -> Sheet? {
  proved require have_tone(rows, starting, tone)
  proved require every row in rows { row.fixed == ink.blank(row.shades.size) }
  claim (result is not none) == any format: Format {
    rows.size == format.rows and rows.all(row => row.shades.size == format.columns)
  }

  claim if result is some(sheet) {
    sheet.title == title
      and sheet.rows == rows
      and sheet.starting == starting
      and sheet.tone == tone
  }

  format = try Format.all.first_where(format => format.rows == rows.size)
  if rows.any(row => row.shades.size != format.columns) { return none }
  proof blank_rows_hold_no_words(rows)
  Sheet { title, format, rows, starting, tone }
}

// These four, and the three in sheet_refitting.stet, are the only ways to change a sheet.
pub fn Sheet.type_word(edit self, number: Size, start: Size, letters: [u8]) fails Refusal {
  @rows[number].type_word(start, letters)
}

pub fn Sheet.erase_word(edit self, number: Size, column: Size) fails Refusal {
  @rows[number].erase_word(column)
}

pub fn Sheet.clear_row(edit self, number: Size) { @rows[number].clear() }

pub fn Sheet.hand_row_to_machine(edit self, number: Size) { @rows[number].hand_to_machine() }

pub fn Sheet.picture(self) -> List<List<Shade>> { @rows.map(row => row.shades) }

// This is for the whole portrait, whoever typed it.
pub fn Sheet.score(self) -> Score {
  claim result.error == @rows.sum(row => row.error())
  claim result.lowest == @rows.sum(row => row.best.error)

  total_score(@rows)
}

pub fn total_score(rows: [Row]) -> Score {
  claim result.error == rows.sum(row => row.error())
  claim result.lowest == rows.sum(row => row.best.error)
  claim result.untyped == rows.sum(row => row.bare_error())

  // One row's lead can't make up for another's mistake.
  claim (result.error <= result.lowest) == rows.all(row => row.is_matched())

  score.total(rows.map(row => row.score()))
}

// The first row, from this one down, that the player could still do better on.
pub fn Sheet.next_to_improve(self, from: Size) -> Size? {
  claim if result is some(number) {
    from <= number < @rows.size and not @rows[number].is_matched()
  }

  claim every number in from..(result else @rows.size) { @rows[number].is_matched() }

  for number in from..@rows.size {
    if not @rows[number].score().is_perfect() { return number }
  }

  none
}

pub fn Sheet.text(self) -> Text {
  @rows.map(row => row.cells.trim_end().utf8_lossy()).join("\n")
}
