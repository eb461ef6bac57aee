// A sheet and a caret, and what each of a typewriter's keys does to them.
import ./ink { summed_differences }
import ./placing { Placing }
import ./row { Refusal, Row }
import ./sheet { InTheWay, Sheet, have_same_words }
import ./spacing { is_clear, is_run, makes_room }
import ./suggestions { Suggestion, suggest }
import ./tone { Shift }
import ./vocabulary

pub type Typewriter { pub readonly sheet: Sheet, pub readonly row: Size, pub readonly column: Size }
  // The caret is on the sheet, though it may be just past a row's last cell.
  claim @row < @sheet.rows.size and @column <= @sheet.rows[@row].cells.size

pub fn Typewriter.new(take sheet: Sheet) -> Typewriter {
  claim result.sheet == sheet

  var typewriter = Typewriter { sheet, row: 0, column: 0 }
  typewriter.go_to_row(typewriter.sheet.next_to_improve(0) else 0)
  typewriter
}

pub fn Typewriter.current(self) -> read Row { @sheet.rows[@row] }

pub spec fn Typewriter.cells(self) -> [u8] { @sheet.rows[@row].cells }

// The caret has stayed in its row, and the picture, its tone, the message and the other rows
// haven't changed.
pub spec fn Typewriter.kept_to_row(self, before: Typewriter) -> Bool {
  @row == before.row
    and @sheet.title == before.sheet.title
    and @sheet.format == before.sheet.format
    and @sheet.message == before.sheet.message
    and @sheet.starting == before.sheet.starting
    and @sheet.tone == before.sheet.tone
    and @current().shades == before.current().shades
    and @current().fixed == before.current().fixed
    and @current().best == before.current().best
    and every number, row in before.sheet.rows { number == @row or @sheet.rows[number] == row }
}

// A place that's off the sheet stands for the nearest one on it.
pub fn Typewriter.go_to(edit self, row: Int, column: Int) {
  claim identical(@sheet, old @sheet)
  claim @row == max(0, min(row, @sheet.rows.size - 1))
  claim @column == max(0, min(column, @sheet.format.columns))

  @row = row.clamp(0, @sheet.format.rows - 1)
  @column = column.clamp(0, @sheet.format.columns)
}

pub fn Typewriter.go_to_row(edit self, row: Int) {
  claim identical(@sheet, old @sheet)
  claim @row == max(0, min(row, @sheet.rows.size - 1)) and @column == @current().margin()

  @go_to(row, 0)
  @column = @current().margin()
}

// Types a word and the space after it.
pub fn Typewriter.type_word(edit self, letters: [u8]) fails Refusal {
  spec start = old @column
  spec end = start + letters.size
  claim succeeds == old @current().accepts(start, letters)
  claim if fails { identical(self, old self) }
  claim if succeeds {
    @cells()[start..end] == letters and makes_room(old @cells(), @cells(), start, end)
  }

  claim if succeeds { @column == min(end + 1, @sheet.format.columns) }
  claim @kept_to_row(old self) and @current().typist == old @current().typist

  @sheet.type_word(@row, @column, letters)
  @go_to(@row, @column + letters.size + 1)
}

// The word in this column is gone, the caret is where that began, and nothing else has changed.
pub spec fn Typewriter.has_erased(self, before: Typewriter, column: Int) -> Bool {
  @kept_to_row(before)
    and @current().typist == :player
    and makes_room(before.cells(), @cells(), column, column)
    and @column <= column
    and any end in column + 1..=@cells().size { is_run(before.cells(), @column, end) }
}

// Steps back over a space, or erases a whole word, since half of one isn't a word.
pub fn Typewriter.backspace(edit self) fails Refusal {
  spec behind = old @column - 1
  spec is_at_word = old @current().has_letter(behind)
  claim fails == old @current().is_locked(behind)
  claim if fails { identical(self, old self) }
  claim if not is_at_word { identical(@sheet, old @sheet) and @column == max(behind, 0) }
  claim if succeeds and is_at_word { @has_erased(old self, behind) }

  if @column == 0 { return }
  start = @current().word_at(@column - 1)?.start else (@column - 1)
  @sheet.erase_word(@row, @column - 1)
  @column = start
}

pub fn Typewriter.delete(edit self) fails Refusal {
  spec is_at_word = old @current().has_letter(old @column)
  claim fails == old @current().is_locked(old @column)
  claim if fails or not is_at_word { identical(self, old self) }
  claim if succeeds and is_at_word { @has_erased(old self, old @column) }

  word = @current().word_at(@column) else return
  @sheet.erase_word(@row, @column)
  @column = word.start
}

// The words to offer at the caret, for one that begins with these letters.
pub fn Typewriter.offers(self, typed: [u8]) -> List<Suggestion> {
  // No offer is refused, so none clashes with the message.
  claim every offer in result { @current().accepts(@column, offer.word.bytes) }
  claim every offer in result {
    offer.word.bytes.starts_with(typed)
      and offer.error == summed_differences(offer.word.bytes, @current().shades[@column..])
  }

  row = @current()
  if row.typist == :machine { return [] }
  suggest(row.shades[@column..@column + row.room_at(@column)], typed, vocabulary.words)
}

// The next column after the caret's that isn't bare paper in the picture, and has room for a word.
pub fn Typewriter.picture_ahead(self) -> Size? {
  // So Enter always gets somewhere, and never stops on a message word.
  claim if result is some(column) {
    @column < column < @sheet.format.columns and is_clear(@current().fixed, column, column + 1)
  }

  for column in @column + 1..@sheet.format.columns {
    if @current().shades[column] > 0 and @current().room_at(column) > 0 { return column }
  }

  none
}

// Goes to the next row that could be better. Returns false, and stays, if there's none below.
pub fn Typewriter.carriage_return(edit self) -> Bool {
  spec below = old @row + 1
  claim identical(@sheet, old @sheet)
  claim if result {
    @row >= below and not @current().is_matched()
  } else {
    identical(self, old self)
  }

  // It never passes a row that the player could do better on.
  claim every number in below..(if result { @row } else { @sheet.rows.size }) {
    @sheet.rows[number].is_matched()
  }

  @go_to_row(@sheet.next_to_improve(@row + 1) else return false)
  true
}

pub fn Typewriter.clear_row(edit self) {
  claim @kept_to_row(old self) and @current().typist == :player
  claim @cells() == @current().fixed

  @sheet.clear_row(@row)
  @go_to_row(@row)
}

pub fn Typewriter.hand_row_to_machine(edit self) {
  claim @kept_to_row(old self) and @current().typist == :machine and @current().is_matched()

  @sheet.hand_row_to_machine(@row)
}

pub fn Typewriter.set_message(edit self, placing: Placing) {
  claim @sheet.message == placing.message and @row == old @row and @column == old @column
  claim @sheet.starting == old @sheet.starting and @sheet.tone == old @sheet.tone

  @sheet.set_message(placing)
}

// The picture is as light, or as dark, as it goes.
pub data AtEnd {}

pub fn Typewriter.shift_tone(edit self, shift: Shift) fails AtEnd | InTheWay {
  spec next = shift.applied_to(old @sheet.tone)
  claim if fails { identical(self, old self) } else { @sheet.tone == next }
  claim if @sheet.message.is_empty() { fails == (next is none) }
  claim @row == old @row and @column == old @column
  claim @sheet.starting == old @sheet.starting and @sheet.message == old @sheet.message
  claim have_same_words(@sheet.rows, old @sheet.rows)

  @sheet.set_tone(shift.applied_to(@sheet.tone) else fail AtEnd {})
}
