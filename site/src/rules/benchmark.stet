// The machine's attempt at a row, which has the lowest error that the vocabulary allows around the
// row's message words.
//
// It works from the right. The best way to end a row begins either with a space or with a word,
// and goes on with the best way to end what's left, which has been worked out already.
import ./ink { Shade, darknesses, error_splits, space, summed_differences }
import ./spacing { is_made_of, is_run, room_at, tail_is_made_of, word_in_front }
import ./vocabulary { Word }

part benchmark_lemmas

pub data Attempt { cells: List<u8>, error: Int }

// The attempt fills the row with words and spaces, and its error is right.
pub spec fn is_fair(attempt: Attempt, shades: [Shade], fixed: [u8], words: [Word]) -> Bool {
  attempt.cells.size == shades.size
    and is_made_of(attempt.cells, fixed, words)
    and attempt.error == summed_differences(attempt.cells, shades)
}

// The attempt is fair, and no other row of words has a lower error.
pub spec fn is_best(attempt: Attempt, shades: [Shade], fixed: [u8], words: [Word]) -> Bool {
  is_fair(attempt, shades, fixed, words) and every cells: List<u8> {
    if cells.size == shades.size and is_made_of(cells, fixed, words) {
      attempt.error <= summed_differences(cells, shades)
    }
  }
}

pub fn best_attempt(shades: [Shade], fixed: [u8], words: [Word]) -> Attempt {
  require fixed.size == shades.size
  claim is_best(result, shades, fixed, words)

  var endings: List<Attempt> = [Attempt { cells: [], error: 0 }]
  for done in 0..shades.size {
    // endings[n] is the best attempt at the last n cells.
    invariant endings.size == done + 1 and are_best_endings(endings, shades, fixed, words)

    start = shades.size - done - 1
    ending = if fixed[start] == space {
      best_ending(shades[start..], fixed[start..], endings, words)
    } else {
      fixed_ending(shades[start..], fixed[start..], endings, words)
    }

    endings.push(ending)
  }

  endings[shades.size]
}

// An ending that begins with a message word leaves no choice until after it.
fn fixed_ending(shades: [Shade], fixed: [u8], endings: [Attempt], words: [Word]) -> Attempt {
  require shades.size > 0 and endings.size == shades.size and fixed.size == shades.size
  require fixed[0] != space
  proved require are_best_endings(endings, shades, fixed, words)
  claim is_best(result, shades, fixed, words)

  size = fixed.find(space) else fixed.size
  rest = after_word(shades, fixed, size, endings, words)
  spec after = rest
  error = ink.error(fixed[..size], shades[..size])
  best = Attempt { cells: fixed[..size] + rest.cells, error: error + rest.error }
  proof best_after_fixed(best, after, size, shades, fixed, words)
  best
}

fn best_ending(shades: [Shade], fixed: [u8], endings: [Attempt], words: [Word]) -> Attempt {
  require shades.size > 0 and endings.size == shades.size and fixed.size == shades.size
  require fixed[0] == space
  proved require are_best_endings(endings, shades, fixed, words)
  claim is_best(result, shades, fixed, words)

  room = room_at(fixed, 0)
  rests = List.filled_by(room + 1, size => after_word(shades, fixed, size, endings, words))

  // rests[n] is the best way to go on after a word of n letters.
  prove every size in 0..=room {
    is_best_rest(rests[size], shades[size..], fixed[size..], words)
  }

  var best = rests[0]
  for at, word in words {
    invariant is_fair(best, shades, fixed, words) and best.error <= rests[0].error

    // No row that begins with one of the words so far does better.
    invariant beats_words(best.error, words[..at], shades, rests)

    if word.size > room { continue }
    rest = rests[word.size]
    if error_below(word, shades, best.error - rest.error) is some(error) {
      best = Attempt { cells: word + rest.cells, error: error + rest.error }
      proof word_in_front(word, rest.cells, fixed, words)
      proof error_splits(best.cells, shades, word.size)
    }
  }

  prove every cells: List<u8> {
    if cells.size == shades.size and is_made_of(cells, fixed, words) {
      best.error <= summed_differences(cells, shades)
    }
  } by {
    beats_any_row(best.error, cells, shades, fixed, rests, words)
  }

  best
}

// The best way to go on after a word of this size: a space and an ending, unless the row is full.
fn after_word(
  shades: [Shade],
  fixed: [u8],
  size: Size,
  endings: [Attempt],
  words: [Word],
) -> Attempt {
  require size <= shades.size and endings.size == shades.size and fixed.size == shades.size
  proved require can_follow_word(fixed[size..])
  proved require are_best_endings(endings, shades, fixed, words)
  claim is_best_rest(result, shades[size..], fixed[size..], words)

  if size == shades.size { return Attempt { cells: [], error: 0 } }
  ending = endings[shades.size - size - 1]
  rest = Attempt { cells: [space] + ending.cells, error: shades[size] + ending.error }
  proof best_after_space(ending, rest, shades[size..], fixed[size..], words)
  rest
}

// The word's error on the first of these shades, if it's less than the limit. Most words are ruled
// out by a letter or two, which is what makes the search quick.
pub fn error_below(word: Word, shades: [Shade], limit: Int) -> Int? {
  require word.size <= shades.size
  spec error = summed_differences(word, shades)
  claim if error < limit { result == error } else { result is none }

  var total = 0
  for column, letter in word {
    invariant total == summed_differences(word[..column], shades) and (column == 0 or total < limit)

    total += (darknesses[letter] - shades[column]).abs()
    if total >= limit { return none }
  }

  total
}
