// The whole portrait, as it's being typed.
import ./benchmark { is_best }
import ./drawing { Drawing, Format }
import ./ink { Shade, space, summed_differences }
import ./message { Message }
import ./placing { Picture, Placing, Survey, Typing, error_of, is_lowest, is_typing }
import ./row { Refusal, Row }
import ./score { Score }
import ./spacing { gives_way, words_in }
import ./tone { Tone, toned }
import ./vocabulary { Word }

part sheet_lemmas

// How much of a new sheet is left for the player. The machine types the rest.
pub table Share | title: Str {
  eyes          | "Just the eyes"
  half          | "Every other row"
  whole         | "Every row"
  nothing       | "Nothing, just look"
}

fn Share.has(self, row: Int, rows: Int) -> Bool {
  match self {
    :eyes => rows * 14 / 36 <= row < rows * 19 / 36
    :half => row % 2 == 1
    :whole => true
    :nothing => false
  }
}

pub type Sheet {
  pub readonly title: Text,
  pub readonly format: Format,
  pub readonly rows: List<Row>,
  pub readonly message: Message = [],
  // The picture as it was when the portrait was started.
  pub readonly starting: Picture,
  pub readonly tone: Tone = 0,
}
  claim @rows.size == @format.rows
  claim every row in @rows { row.shades.size == @format.columns }
  // The picture depends on the tone, and not on the tones that came before it.
  claim have_tone(@rows, @starting, @tone)
  // Each word of the message is on the sheet once, whole and in reading order.
  claim @rows.flat_map(row => words_in(row.fixed)) == @message
  // It's where a Placing put it, so no other placing would let the machine do better.
  claim @message.is_empty()
    or any placing: Placing { placing.message == @message and follow(@rows, placing) }

pub spec fn have_tone(rows: [Row], starting: [List<Shade>], tone: Tone) -> Bool {
  rows.size == starting.size
    and every number, row in rows { row.shades == toned(starting[number], tone) }
}

// These rows have the placing's picture, and its message words.
spec fn follow(rows: [Row], placing: Placing) -> Bool {
  rows.size == placing.rows.size == placing.picture.size and every number, row in rows {
    row.shades == placing.picture[number] and row.fixed == placing.rows[number]
  }
}

// However else the message were placed, and whatever listed words were typed around it, the error
// would be no lower than the machine's.
pub proof fn no_placing_does_better(sheet: Sheet, other: Typing, picture: [List<Shade>]) {
  require picture == sheet.rows.map(row => row.shades) and not sheet.message.is_empty()
  require is_typing(other, picture, sheet.message, vocabulary.words)
  claim sheet.rows.sum(row => row.best.error) <= error_of(other.cells, picture)

  prove every placing: Placing {
    if placing.message == sheet.message and follow(sheet.rows, placing) {
      sheet.rows.sum(row => row.best.error) <= error_of(other.cells, picture)
    }
  } by {
    rows_reach_placing(sheet.rows, placing)
    prove placing.picture == picture
    prove is_lowest(placing.error, picture, sheet.message, vocabulary.words)
  }
}

// Bare paper stays bare, and no other cell becomes bare.
pub proof fn outline_is_kept(sheet: Sheet) {
  claim every number, row in sheet.rows {
    every column, shade in row.shades { (shade == 0) == (sheet.starting[number][column] == 0) }
  }
}

// Nothing changes a sheet's starting picture, so going back to a tone gives the picture that it
// had.
pub proof fn same_tone_same_picture(earlier: Sheet, later: Sheet) {
  require earlier.starting == later.starting
  claim if earlier.tone == later.tone { earlier.picture() == later.picture() }
  claim if later.tone == 0 { later.picture() == earlier.starting }
}

pub fn Sheet.new(title: Str, drawing: Drawing, format: Format, share: Share) -> Sheet {
  claim result.title == title and result.format == format and result.message.is_empty()
  claim result.tone == 0 and result.starting == drawing.shades(format)
  claim every number, row in result.rows {
    row.shades == drawing.shades(format)[number]
      and (row.typist == :player) == share.has(number, format.rows)
      and if row.typist == :player { row.cells.all(letter => letter == space) }
  }

  picture = drawing.shades(format)
  var rows = List<Row>()
  for number, shades in picture {
    var row = Row(shades)
    if not share.has(number, format.rows) { row.hand_to_machine() }
    rows.push(row)
  }

  proof blank_rows_hold_no_words(rows)
  Sheet { title, format, rows, starting: picture }
}

// There's no sheet unless the rows have the size of one of the formats.
pub fn Sheet.from_rows(
  title: Str,
  take rows: List<Row>,
  take starting: Picture,
  tone: Tone,
) -> Sheet? {
  proved require have_tone(rows, starting, tone)
  proved require every row in rows { row.fixed == ink.blank(row.shades.size) }
  claim (result is not none) == any format: Format {
    rows.size == format.rows and rows.all(row => row.shades.size == format.columns)
  }

  claim if result is some(sheet) {
    sheet.title == title
      and sheet.rows == rows
      and sheet.starting == starting
      and sheet.tone == tone
  }

  format = try Format.all.first_where(format => format.rows == rows.size)
  if rows.any(row => row.shades.size != format.columns) { return none }
  proof blank_rows_hold_no_words(rows)
  Sheet { title, format, rows, starting, tone }
}

// These seven are the only ways to change a sheet.
pub fn Sheet.type_word(edit self, number: Size, start: Size, letters: [u8]) fails Refusal {
  @rows[number].type_word(start, letters)
}

pub fn Sheet.erase_word(edit self, number: Size, column: Size) fails Refusal {
  @rows[number].erase_word(column)
}

pub fn Sheet.clear_row(edit self, number: Size) { @rows[number].clear() }

pub fn Sheet.hand_row_to_machine(edit self, number: Size) { @rows[number].hand_to_machine() }

pub fn Sheet.set_message(edit self, placing: Placing) {
  require placing.picture == @picture()
  claim @message == placing.message and @title == old @title and @format == old @format
  claim @starting == old @starting and @tone == old @tone
  claim have_taken(@rows, old @rows, old @picture(), placing.rows)

  // The error that the placing promised is the one that the machine reaches.
  claim @rows.sum(row => row.best.error) == placing.error

  @rows = refitted(@rows, placing.picture, placing.rows)
  @message = placing.message
  proof rows_reach_placing(@rows, placing)
}

// The first of the player's words that the message would replace, and how many it would in all.
pub data InTheWay { word: Text, row: Size, count: Int }

// The message moves to its best placing for the new picture, but never at the cost of a typed word.
pub fn Sheet.set_tone(edit self, tone: Tone) fails InTheWay {
  claim if fails { identical(self, old self) } else { @tone == tone }
  claim @starting == old @starting and @message == old @message
  claim @title == old @title and @format == old @format
  claim have_same_words(@rows, old @rows)

  // It's refused only if a word of the player's is where the message would go.
  claim if fails {
    any placing: Placing {
      placing.message == @message
        and placing.picture == @starting.map(shades => toned(shades, tone))
        and are_in_way_of(@rows, placing.rows)
    }
  }

  claim if @message.is_empty() { succeeds }

  spec before = @rows
  picture = @starting.map(shades => toned(shades, tone))
  if @message.is_empty() {
    @rows = refitted(@rows, picture, @rows.map(row => row.fixed))
    proof rows_keep_words(@rows, before, picture, before.map(row => row.fixed))
  } else {
    placing = Survey(picture).place(@message) else panic("a message fits at any tone")
    in_way = @words_in_way_of(placing)
    if in_way.first() is some(first) {
      fail InTheWay { word: first.word, row: first.row, count: in_way.size }
    }

    @rows = refitted(@rows, picture, placing.rows)
    proof rows_reach_placing(@rows, placing)
    proof rows_keep_words(@rows, before, picture, placing.rows)
  }

  @tone = tone
}

// Takes the typists and the player's words from these rows, unless the message is in the way.
pub fn Sheet.take_words(edit self, rows: [Row]) -> Bool {
  require rows.size == @rows.size
  claim if result { have_same_words(@rows, rows) } else { identical(self, old self) }
  claim @starting == old @starting and @tone == old @tone and @message == old @message

  (picture, fixed) = (@picture(), @rows.map(row => row.fixed))
  for number, row in rows {
    if not row.words_in_way_of(fixed[number]).is_empty() { return false }
  }

  spec before = @rows
  @rows = refitted(rows, picture, fixed)
  proof flat_map_same(@rows, row => words_in(row.fixed), before, row => words_in(row.fixed))
  proof rows_keep_words(@rows, rows, picture, fixed)
  true
}

// Each row has the same typist, and the player's have the same words in the same columns.
pub spec fn have_same_words(rows: [Row], before: [Row]) -> Bool {
  rows.size == before.size and every number, row in rows {
    row.typist == before[number].typist
      and if row.typist == :player { row.typed_cells() == before[number].typed_cells() }
  }
}

spec fn are_in_way_of(rows: [Row], fixed: [List<u8>]) -> Bool {
  rows.size == fixed.size and any number, row in rows { row.is_in_way_of(fixed[number]) }
}

pub data WordInRow { word: Text, row: Size }

// The player's words that `set_message` would replace, in reading order.
pub fn Sheet.words_in_way_of(self, placing: Placing) -> List<WordInRow> {
  require placing.rows.size == @rows.size
  claim result.is_empty() == not are_in_way_of(@rows, placing.rows)

  var words = List<WordInRow>()
  for number, row in @rows {
    for span in row.words_in_way_of(placing.rows[number]) {
      words.push(WordInRow { word: row.cells[span.start..span.end].utf8_lossy(), row: number })
    }
  }

  words
}

// Each row has these shades and message words, and keeps its typist and the player's words that
// don't clash.
spec fn have_taken(rows: [Row], before: [Row], picture: [List<Shade>], fixed: [List<u8>]) -> Bool {
  rows.size == before.size == picture.size == fixed.size and every number, row in rows {
    row.fixed == fixed[number]
      and row.shades == picture[number]
      and row.typist == before[number].typist
      and if row.typist == :player {
        gives_way(before[number].typed_cells(), row.cells, row.fixed)
      }
  }
}

fn refitted(before: [Row], picture: [List<Shade>], fixed: [List<u8>]) -> List<Row> {
  require picture.size == fixed.size == before.size
  claim have_taken(result, before, picture, fixed)

  var rows = List<Row>()
  for number, was in before {
    var row = copy was
    row.refit(picture[number], fixed[number])
    rows.push(row)
  }

  rows
}

pub fn Sheet.picture(self) -> List<List<Shade>> { @rows.map(row => row.shades) }

// This is for the whole portrait, whoever typed it.
pub fn Sheet.score(self) -> Score {
  claim result.error == @rows.sum(row => row.error())
  claim result.lowest == @rows.sum(row => row.best.error)

  total_score(@rows)
}

fn total_score(rows: [Row]) -> Score {
  claim result.error == rows.sum(row => row.error())
  claim result.lowest == rows.sum(row => row.best.error)
  claim result.untyped == rows.sum(row => row.bare_error())

  // One row's lead can't make up for another's mistake.
  claim (result.error <= result.lowest) == rows.all(row => row.is_matched())

  score.total(rows.map(row => row.score()))
}

// How the player is doing, on the rows that count.
pub data Progress { rows: Int, begun: Int, matched: Int, score: Score }

pub fn Sheet.progress(self) -> Progress {
  spec counted = @rows.filter(row => row.counts())
  claim result.rows == counted.size
  claim result.begun == counted.count(row => row.cells != row.fixed)
  claim result.matched == counted.count(row => row.is_matched())
  claim result.score.error == counted.sum(row => row.error())
  claim result.score.lowest == counted.sum(row => row.best.error)
  claim result.score.untyped == counted.sum(row => row.bare_error())

  // It's perfect exactly when the player had something to type, and every row is matched.
  claim result.is_perfect() == (counted.size > 0 and @rows.all(row => row.is_matched()))

  // Nobody is praised for the machine's work.
  claim if @rows.all(row => row.typist == :machine) { not result.is_perfect() }

  // The player's score is 100% exactly when the sheet is called perfect.
  claim if result.rows > 0 {
    (result.score.error <= result.score.lowest) == result.is_perfect()
  }

  // A sheet is never called perfect while words could do better on any row of it.
  claim if result.is_perfect() {
    every row in @rows { summed_differences(row.cells, row.shades) == row.best.error }
  }

  scored = @rows.filter(row => row.is_scored())

  // A row that doesn't count is matched, so all rows are matched if those that count are.
  prove scored == counted
  prove scored.count(row => row.score().is_perfect()) == counted.count(row => row.is_matched())
  prove (counted.count(row => row.is_matched()) == counted.size)
    == counted.all(row => row.is_matched())
  prove every row in @rows { row.is_matched() or counted.has(row) }
  prove counted.all(row => row.is_matched()) == @rows.all(row => row.is_matched())
  Progress {
    rows: scored.size,
    begun: scored.count(row => not row.is_blank()),
    matched: scored.count(row => row.score().is_perfect()),
    score: total_score(scored),
  }
}

pub fn Progress.is_perfect(self) -> Bool { @rows > 0 and @matched == @rows }

// The first row, from this one down, that the player could still do better on.
pub fn Sheet.next_to_improve(self, from: Size) -> Size? {
  claim if result is some(number) {
    from <= number < @rows.size and not @rows[number].is_matched()
  }

  claim every number in from..(result else @rows.size) { @rows[number].is_matched() }

  for number in from..@rows.size {
    if not @rows[number].score().is_perfect() { return number }
  }

  none
}

pub fn Sheet.text(self) -> Text {
  @rows.map(row => row.cells.trim_end().utf8_lossy()).join("\n")
}
