// A sheet and a caret, and what each of a typewriter's keys does to them.
import ./row { Refusal, Row }
import ./sheet { Sheet }

pub type Typewriter { pub readonly sheet: Sheet, pub readonly row: Size, pub readonly column: Size }
  // The caret is on the sheet, though it may be just past a row's last cell.
  claim @row < @sheet.rows.size and @column <= @sheet.rows[@row].cells.size

pub fn Typewriter.new(take sheet: Sheet) -> Typewriter {
  var typewriter = Typewriter { sheet, row: 0, column: 0 }
  typewriter.go_to_row(typewriter.sheet.next_to_improve(0) else 0)
  typewriter
}

pub fn Typewriter.current(self) -> read Row { @sheet.rows[@row] }

// A place that's off the sheet stands for the nearest one on it.
pub fn Typewriter.go_to(edit self, row: Int, column: Int) {
  @row = row.clamp(0, @sheet.format.rows - 1)
  @column = column.clamp(0, @sheet.format.columns)
}

pub fn Typewriter.go_to_row(edit self, row: Int) {
  @go_to(row, 0)
  @column = @current().margin()
}

// Types a word and the space after it.
pub fn Typewriter.type_word(edit self, letters: [u8]) fails Refusal {
  @sheet.type_word(@row, @column, letters)
  @go_to(@row, @column + letters.size + 1)
}

// Steps back over a space, or erases a whole word, since half of one isn't a word.
pub fn Typewriter.backspace(edit self) fails Refusal {
  if @column == 0 { return }
  start = @current().word_at(@column - 1)?.start else (@column - 1)
  @sheet.erase_word(@row, @column - 1)
  @column = start
}

pub fn Typewriter.delete(edit self) fails Refusal {
  word = @current().word_at(@column) else return
  @sheet.erase_word(@row, @column)
  @column = word.start
}

// The next column after the caret's that isn't bare paper in the picture.
pub fn Typewriter.picture_ahead(self) -> Size? {
  for column in @column + 1..@sheet.format.columns {
    if @current().shades[column] > 0 { return column }
  }

  none
}

// Goes to the next row that could be better. Returns false, and stays, if there's none below.
pub fn Typewriter.carriage_return(edit self) -> Bool {
  @go_to_row(@sheet.next_to_improve(@row + 1) else return false)
  true
}

pub fn Typewriter.clear_row(edit self) {
  @sheet.clear_row(@row)
  @go_to_row(@row)
}

pub fn Typewriter.hand_row_to_machine(edit self) { @sheet.hand_row_to_machine(@row) }
