// What may be typed in a row: whole words, with spaces between them. Here are that rule and the
// ways to change a row, which all keep it.
//
// `fixed` is a row with only its message words, in their columns, and spaces everywhere else.
import ./ink { space }
import ./vocabulary { Word }

part spacing_lemmas

// Whether start..end is all letters, with a space or the edge of the row on each side.
pub spec fn is_run(cells: [u8], start: Int, end: Int) -> Bool {
  0 <= start < end <= cells.size
    and (start == 0 or cells[start - 1] == space)
    and (end == cells.size or cells[end] == space)
    and every column in start..end { cells[column] != space }
}

// The runs of letters, from left to right.
pub spec fn words_in(cells: [u8]) -> List<List<u8>> {
  decreases cells.size

  if cells.size == 0 { return [] }
  if cells[0] == space { return words_in(cells[1..]) }
  end = cells.find(space) else cells.size
  [cells[..end]] + words_in(cells[end..])
}

// A message word takes up its own columns, and a space on each side.
pub spec fn is_reserved(fixed: [u8], column: Int) -> Bool {
  require 0 <= column < fixed.size

  fixed[column] != space
    or (column > 0 and fixed[column - 1] != space)
    or (column + 1 < fixed.size and fixed[column + 1] != space)
}

// A word at start..end would neither overlap nor run into a message word.
pub spec fn is_clear(fixed: [u8], start: Int, end: Int) -> Bool {
  every column in max(start - 1, 0)..min(end + 1, fixed.size) { fixed[column] == space }
}

// The most letters that a word can have here, before the row's end or a message word.
pub fn room_at(fixed: [u8], start: Size) -> Size {
  require start <= fixed.size
  claim start + result <= fixed.size
  claim every end in start + 1..=fixed.size {
    is_clear(fixed, start, end) == (end <= start + result)
  }

  if start > 0 and fixed[start - 1] != space { return 0 }
  gap = fixed[start..].find_where(letter => letter != space) else return fixed.size - start
  max(gap - 1, 0)
}

// The message words are whole and in place, and every other run of letters is one of the words. A
// run stops at the edge, so no word breaks across rows.
pub spec fn is_made_of(cells: [u8], fixed: [u8], words: [Word]) -> Bool {
  cells.size == fixed.size
    and every column in 0..cells.size {
      if is_reserved(fixed, column) { cells[column] == fixed[column] }
    }
    and every start in 0..cells.size {
      every end in 0..=cells.size {
        if is_run(cells, start, end) and fixed[start] == space {
          any word in words { word == cells[start..end] }
        }
      }
    }
}

// What typing at start..end does to the rest of a row. A word that overlaps those columns, or has
// no space between it and them, is gone. Every other word is where it was, and no letter has
// appeared.
pub spec fn makes_room(before: [u8], after: [u8], start: Int, end: Int) -> Bool {
  after.size == before.size
    and every column in 0..before.size {
      if before[column] == space and not (start <= column < end) { after[column] == space }
    }
    and every from in 0..before.size {
      every to in 0..=before.size {
        if is_run(before, from, to) {
          every column in from..to {
            if to < start or end < from {
              after[column] == before[column]
            } else {
              start <= column < end or after[column] == space
            }
          }
        }
      }
    }
}

// The columns from `start` up to `end`, which isn't included.
pub data Span { start: Size, end: Size } where start <= end

// Widens a span to take in the whole of any word that touches it.
pub fn widened(cells: [u8], span: Span) -> Span {
  require span.end <= cells.size
  claim result.start <= span.start and span.end <= result.end <= cells.size
  claim result.start == 0 or cells[result.start - 1] == space
  claim result.end == cells.size or cells[result.end] == space
  claim every column in result.start..span.start { cells[column] != space }
  claim every column in span.end..result.end { cells[column] != space }

  var start = span.start, end = span.end
  while start > 0 and cells[start - 1] != space { start -= 1 }
  while end < cells.size and cells[end] != space { end += 1 }
  Span { start, end }
}

// Erases the span, and the whole of any word that touches it.
pub fn erased(cells: [u8], span: Span) -> List<u8> {
  require span.end <= cells.size
  spec gone = widened(cells, span)
  claim result.size == cells.size
  claim every column in 0..cells.size {
    result[column] == if gone.start <= column < gone.end { space } else { cells[column] }
  }

  claim makes_room(cells, result, span.start, span.end)

  wider = widened(cells, span)
  List.filled_by(cells.size, column => if wider.start <= column < wider.end {
    space
  } else {
    cells[column]
  })
}

// Types a word at `start`. It takes the place of any word that it would overlap or run into.
pub fn stamped(cells: [u8], start: Size, word: Word) -> List<u8> {
  require start + word.size <= cells.size
  spec rest = erased(cells, Span { start, end: start + word.size })
  claim result.size == cells.size
  claim every column in 0..cells.size {
    result[column]
      == if start <= column < start + word.size { word[column - start] } else { rest[column] }
  }

  claim makes_room(cells, result, start, start + word.size)

  var typed = erased(cells, Span { start, end: start + word.size })
  for offset, letter in word { typed[start + offset] = letter }
  typed
}

// The row with blank cells where its message words were.
pub fn without_message(cells: [u8], fixed: [u8]) -> List<u8> {
  require cells.size == fixed.size
  claim result.size == cells.size
  claim every column in 0..cells.size {
    result[column] == if fixed[column] == space { cells[column] } else { space }
  }

  List.filled_by(cells.size, column => if fixed[column] == space { cells[column] } else { space })
}

// What a message does to the words that were typed. Each stays where it is, unless it overlaps or
// runs into a message word, and the message's are the only letters that appear.
pub spec fn gives_way(typed: [u8], after: [u8], fixed: [u8]) -> Bool {
  after.size == typed.size
    and fixed.size == typed.size
    and every column in 0..typed.size {
      if typed[column] == space { after[column] == fixed[column] }
    }
    and every from in 0..typed.size {
      every to in 0..=typed.size {
        if is_run(typed, from, to) {
          every column in from..to {
            after[column] == if is_clear(fixed, from, to) { typed[column] } else { fixed[column] }
          }
        }
      }
    }
}

// A typed letter is on a message word, or right beside one.
pub spec fn has_clash(typed: [u8], fixed: [u8]) -> Bool {
  any column in 0..min(typed.size, fixed.size) {
    typed[column] != space and is_reserved(fixed, column)
  }
}

pub fn with_message(typed: [u8], fixed: [u8]) -> List<u8> {
  require typed.size == fixed.size
  claim gives_way(typed, result, fixed)

  List.filled_by(typed.size, column => {
    word = widened(typed, Span { start: column, end: column })
    is_kept = typed[column] != space and word.end <= word.start + room_at(fixed, word.start)
    if is_kept { typed[column] } else { fixed[column] }
  })
}
