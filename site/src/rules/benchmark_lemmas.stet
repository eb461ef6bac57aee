// Why the benchmark can't be beaten. Nothing here is built into the page.
part of benchmark

// endings[n] is the best attempt at the last n cells.
spec fn are_best_endings(endings: [Attempt], shades: [Shade], fixed: [u8], words: [Word]) -> Bool {
  endings.size <= shades.size + 1 and fixed.size == shades.size and every size in 0..endings.size {
    is_best(endings[size], shades[shades.size - size..], fixed[shades.size - size..], words)
  }
}

spec fn can_follow_word(cells: [u8]) -> Bool { cells.size == 0 or cells[0] == space }

// The attempt is the best of those that could come straight after a word.
spec fn is_best_rest(attempt: Attempt, shades: [Shade], fixed: [u8], words: [Word]) -> Bool {
  is_fair(attempt, shades, fixed, words)
    and can_follow_word(attempt.cells)
    and every cells: List<u8> {
      if cells.size == shades.size and is_made_of(cells, fixed, words) and can_follow_word(cells) {
        attempt.error <= summed_differences(cells, shades)
      }
    }
}

// None of these words, followed by the best rest, gives less than this error.
spec fn beats_words(error: Int, words: [Word], shades: [Shade], rests: [Attempt]) -> Bool {
  every word in words {
    if word.size <= shades.size and word.size < rests.size {
      error <= summed_differences(word, shades) + rests[word.size].error
    }
  }
}

proof fn error_splits(cells: [u8], shades: [Shade], at: Int) {
  require cells.size == shades.size and 0 <= at <= cells.size
  claim summed_differences(cells, shades)
    == summed_differences(cells[..at], shades) + summed_differences(cells[at..], shades[at..])
}

// A row that's cut next to a space is still made of words.
proof fn tail_is_made_of(cells: [u8], at: Int, fixed: [u8], words: [Word]) {
  require is_made_of(cells, fixed, words) and 0 < at <= cells.size
  require at == cells.size or cells[at] == space or cells[at - 1] == space
  claim is_made_of(cells[at..], fixed[at..], words)
}

proof fn word_in_front(word: Word, rest: [u8], fixed: [u8], words: [Word]) {
  require word.size <= fixed.size and spacing.is_clear(fixed, 0, word.size) and words.has(word)
  require is_made_of(rest, fixed[word.size..], words) and can_follow_word(rest)
  claim is_made_of(word + rest, fixed, words)

  // Each run of letters is either the new word or one of the rest's.
  prove every start in 0..word.size + rest.size {
    every end in 0..=word.size + rest.size {
      if is_run(word + rest, start, end) {
        (start == 0 and end == word.size) or is_run(rest, start - word.size, end - word.size)
      }
    }
  }
}

proof fn space_in_front(
  ending: Attempt,
  rest: Attempt,
  shades: [Shade],
  fixed: [u8],
  words: [Word],
) {
  require shades.size > 0 and fixed.size == shades.size and fixed[0] == space
  require is_best(ending, shades[1..], fixed[1..], words)
  require rest.cells == [space] + ending.cells and rest.error == shades[0] + ending.error
  claim is_best_rest(rest, shades, fixed, words)

  error_splits(rest.cells, shades, 1)
  prove every start in 0..rest.cells.size {
    every end in 0..=rest.cells.size {
      if is_run(rest.cells, start, end) { is_run(ending.cells, start - 1, end - 1) }
    }
  }

  prove every cells: List<u8> {
    if cells.size == shades.size and is_made_of(cells, fixed, words) and can_follow_word(cells) {
      rest.error <= summed_differences(cells, shades)
    }
  } by {
    error_splits(cells, shades, 1)
    tail_is_made_of(cells, 1, fixed, words)
  }
}

// Any row begins with a space or with one of the words, and the search has tried all of those.
proof fn beats_any_row(
  error: Int,
  cells: [u8],
  shades: [Shade],
  fixed: [u8],
  rests: [Attempt],
  words: [Word],
) {
  require cells.size == shades.size and is_made_of(cells, fixed, words) and cells.size > 0
  require fixed[0] == space and rests.size == room_at(fixed, 0) + 1
  require every size in 0..rests.size {
    is_best_rest(rests[size], shades[size..], fixed[size..], words)
  }

  require error <= rests[0].error and beats_words(error, words, shades, rests)
  claim error <= summed_differences(cells, shades)

  end = cells.find(space) else cells.size
  if end > 0 {
    prove is_run(cells, 0, end)
    error_splits(cells, shades, end)
    tail_is_made_of(cells, end, fixed, words)
  }
}
