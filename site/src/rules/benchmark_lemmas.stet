// Why the benchmark can't be beaten. Nothing here is built into the page.
part of benchmark

// endings[n] is the best attempt at the last n cells.
spec fn are_best_endings(endings: [Attempt], shades: [Shade], fixed: [u8], words: [Word]) -> Bool {
  endings.size <= shades.size + 1 and fixed.size == shades.size and every size in 0..endings.size {
    is_best(endings[size], shades[shades.size - size..], fixed[shades.size - size..], words)
  }
}

spec fn can_follow_word(cells: [u8]) -> Bool { cells.size == 0 or cells[0] == space }

// The attempt is the best of those that could come straight after a word.
spec fn is_best_rest(attempt: Attempt, shades: [Shade], fixed: [u8], words: [Word]) -> Bool {
  is_fair(attempt, shades, fixed, words)
    and can_follow_word(attempt.cells)
    and every cells: List<u8> {
      if cells.size == shades.size and is_made_of(cells, fixed, words) and can_follow_word(cells) {
        attempt.error <= summed_differences(cells, shades)
      }
    }
}

// None of these words, followed by the best rest, gives less than this error.
spec fn beats_words(error: Int, words: [Word], shades: [Shade], rests: [Attempt]) -> Bool {
  every word in words {
    if word.size <= shades.size and word.size < rests.size {
      error <= summed_differences(word, shades) + rests[word.size].error
    }
  }
}

proof fn best_after_space(
  ending: Attempt,
  rest: Attempt,
  shades: [Shade],
  fixed: [u8],
  words: [Word],
) {
  require shades.size > 0 and fixed.size == shades.size and fixed[0] == space
  require is_best(ending, shades[1..], fixed[1..], words)
  require rest.cells == [space] + ending.cells and rest.error == shades[0] + ending.error
  claim is_best_rest(rest, shades, fixed, words)

  error_splits(rest.cells, shades, 1)
  spacing.space_in_front(ending.cells, fixed, words)
  prove every cells: List<u8> {
    if cells.size == shades.size and is_made_of(cells, fixed, words) and can_follow_word(cells) {
      rest.error <= summed_differences(cells, shades)
    }
  } by {
    error_splits(cells, shades, 1)
    tail_is_made_of(cells, 1, fixed, words)
  }
}

// Any row begins with a space or with one of the words, and the search has tried all of those.
proof fn beats_any_row(
  error: Int,
  cells: [u8],
  shades: [Shade],
  fixed: [u8],
  rests: [Attempt],
  words: [Word],
) {
  require cells.size == shades.size and is_made_of(cells, fixed, words) and cells.size > 0
  require fixed[0] == space and rests.size == room_at(fixed, 0) + 1
  require every size in 0..rests.size {
    is_best_rest(rests[size], shades[size..], fixed[size..], words)
  }

  require error <= rests[0].error and beats_words(error, words, shades, rests)
  claim error <= summed_differences(cells, shades)

  end = cells.find(space) else cells.size
  if end > 0 {
    spacing.run_is_fixed_or_clear(cells, 0, end, fixed, words)
    error_splits(cells, shades, end)
    tail_is_made_of(cells, end, fixed, words)
  }
}

// Any row that has this message word in front goes on with something that could follow a word.
proof fn best_after_fixed(
  best: Attempt,
  rest: Attempt,
  size: Int,
  shades: [Shade],
  fixed: [u8],
  words: [Word],
) {
  require fixed.size == shades.size and is_run(fixed, 0, size)
  require is_best_rest(rest, shades[size..], fixed[size..], words)
  require best.cells == fixed[..size] + rest.cells
  require best.error == summed_differences(fixed[..size], shades[..size]) + rest.error
  claim is_best(best, shades, fixed, words)

  word_in_front(fixed[..size], rest.cells, fixed, words)
  error_splits(best.cells, shades, size)
  prove every cells: List<u8> {
    if cells.size == shades.size and is_made_of(cells, fixed, words) {
      best.error <= summed_differences(cells, shades)
    }
  } by {
    prove cells[..size] == fixed[..size] and can_follow_word(cells[size..])
    error_splits(cells, shades, size)
    tail_is_made_of(cells, size, fixed, words)
  }
}
