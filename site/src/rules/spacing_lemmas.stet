// Why each change leaves a row legal, and how a legal row comes apart at its first word. Nothing
// here is built into the page.
part of spacing

// A word is either wholly the message's, or wholly clear of it.
pub proof fn run_is_fixed_or_clear(cells: [u8], start: Int, end: Int, fixed: [u8], words: [Word]) {
  require is_made_of(cells, fixed, words) and is_run(cells, start, end)
  claim if fixed[start] == space { is_clear(fixed, start, end) }
  claim if fixed[start] != space {
    is_run(fixed, start, end) and fixed[start..end] == cells[start..end]
  }

  prove every column in start..end { (fixed[column] == space) == (fixed[start] == space) }
}

pub proof fn erasing_leaves_words(cells: [u8], span: Span, fixed: [u8], words: [Word]) {
  require span.end <= cells.size and is_made_of(cells, fixed, words)
  require is_clear(fixed, span.start, span.end)
  claim is_made_of(erased(cells, span), fixed, words)

  // The words that it touches are clear of the message too.
  gone = widened(cells, span)
  prove every back in 0..span.start - gone.start { fixed[span.start - 1 - back] == space }
  prove every column in gone.start..span.start {
    fixed[span.start - 1 - (span.start - 1 - column)] == space
  }

  prove every column in span.end..gone.end { fixed[column] == space }
  prove every column in gone.start..gone.end { fixed[column] == space }
}

pub proof fn stamping_leaves_words(
  cells: [u8],
  start: Size,
  word: Word,
  fixed: [u8],
  words: [Word],
) {
  require start + word.size <= cells.size and is_made_of(cells, fixed, words) and words.has(word)
  require is_clear(fixed, start, start + word.size)
  claim is_made_of(stamped(cells, start, word), fixed, words)

  erasing_leaves_words(cells, Span { start, end: start + word.size }, fixed, words)
}

// Every run of letters is one of the words.
pub spec fn has_only(cells: [u8], words: [Word]) -> Bool {
  every start in 0..cells.size {
    every end in 0..=cells.size {
      if is_run(cells, start, end) {
        any word in words { word == cells[start..end] }
      }
    }
  }
}

pub proof fn typed_words_are_listed(cells: [u8], typed: [u8], fixed: [u8], words: [Word]) {
  require is_made_of(cells, fixed, words) and typed.size == cells.size
  require every column in 0..cells.size {
    typed[column] == if fixed[column] == space { cells[column] } else { space }
  }

  claim has_only(typed, words)
}

proof fn letter_is_in_a_run(cells: [u8], column: Int) {
  require 0 <= column < cells.size and cells[column] != space

  claim any start in 0..column + 1 {
    any end in column + 1..cells.size + 1 { is_run(cells, start, end) }
  }

  start = (cells[..column].find_last(space) else -1) + 1
  end = column + (cells[column..].find(space) else (cells.size - column))
  prove is_run(cells, start, end)
}

pub proof fn giving_way_leaves_words(typed: [u8], after: [u8], fixed: [u8], words: [Word]) {
  require has_only(typed, words) and gives_way(typed, after, fixed)
  claim is_made_of(after, fixed, words)

  prove every column in 0..after.size {
    if is_reserved(fixed, column) and typed[column] != space { after[column] == fixed[column] }
  } by {
    letter_is_in_a_run(typed, column)
  }

  prove every start in 0..after.size {
    every end in 0..=after.size {
      if is_run(after, start, end) and fixed[start] == space {
        is_run(typed, start, end) and after[start..end] == typed[start..end]
      }
    }
  } by {
    run_was_typed(typed, after, fixed, start, end)
  }
}

pub proof fn no_clash_keeps_words(typed: [u8], after: [u8], fixed: [u8]) {
  require gives_way(typed, after, fixed) and not has_clash(typed, fixed)
  claim every column in 0..typed.size {
    typed[column] == if fixed[column] == space { after[column] } else { space }
  }

  prove every column in 0..typed.size {
    if typed[column] != space { after[column] == typed[column] }
  } by {
    letter_is_in_a_run(typed, column)
  }
}

proof fn run_was_typed(typed: [u8], after: [u8], fixed: [u8], start: Int, end: Int) {
  require gives_way(typed, after, fixed) and is_run(after, start, end) and fixed[start] == space
  require every column in 0..after.size {
    if is_reserved(fixed, column) { after[column] == fixed[column] }
  }

  claim is_run(typed, start, end) and after[start..end] == typed[start..end]

  letter_is_in_a_run(typed, start)
}

// A row that's cut next to a space is still made of words.
pub proof fn tail_is_made_of(cells: [u8], at: Int, fixed: [u8], words: [Word]) {
  require is_made_of(cells, fixed, words) and 0 < at <= cells.size
  require at == cells.size or cells[at] == space or cells[at - 1] == space
  claim is_made_of(cells[at..], fixed[at..], words)
}

// Any word can go in front of a row, with a space between them, if it's listed or is the message's.
pub proof fn word_in_front(word: [u8], rest: [u8], fixed: [u8], words: [Word]) {
  require 0 < word.size <= fixed.size and every letter in word { letter != space }
  require fixed[..word.size] == word
    or is_clear(fixed, 0, word.size) and any listed in words { listed == word }
  require is_made_of(rest, fixed[word.size..], words) and (rest.size == 0 or rest[0] == space)
  claim is_made_of(word + rest, fixed, words)

  // Each run of letters is either the new word or one of the rest's.
  prove every start in 0..word.size + rest.size {
    every end in 0..=word.size + rest.size {
      if is_run(word + rest, start, end) {
        (start == 0 and end == word.size) or is_run(rest, start - word.size, end - word.size)
      }
    }
  }
}

pub proof fn space_in_front(rest: [u8], fixed: [u8], words: [Word]) {
  require fixed.size > 0 and fixed[0] == space and is_made_of(rest, fixed[1..], words)
  claim is_made_of([space] + rest, fixed, words)
}

pub proof fn spaces_hold_no_words(cells: [u8], size: Int) {
  require 0 <= size <= cells.size and every column in 0..size { cells[column] == space }
  claim words_in(cells) == words_in(cells[size..])
  decreases size

  if size > 0 { spaces_hold_no_words(cells[1..], size - 1) }
}

pub proof fn first_word_in(cells: [u8], size: Int) {
  require is_run(cells, 0, size)
  claim words_in(cells) == [cells[..size]] + words_in(cells[min(size + 1, cells.size)..])
}
