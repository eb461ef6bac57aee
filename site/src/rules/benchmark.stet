// The machine's attempt at a row, which has the lowest error that the vocabulary allows.
//
// It works from the right. The best way to end a row either begins with a space or with a word,
// and goes on with the best way to end what's left, which has been worked out already.
import ./ink { Shade, difference, space, summed_differences }
import ./spacing { is_made_of, is_run }
import ./vocabulary { Word }

pub data Attempt { cells: List<u8>, error: Int }

// The attempt is made of words, its error is right, and no other row of words has a lower one.
pub spec fn is_best(attempt: Attempt, shades: [Shade], words: [Word]) -> Bool {
  is_fair(attempt, shades, words) and every cells: List<u8> {
    if cells.size == shades.size and is_made_of(cells, words) {
      attempt.error <= summed_differences(cells, shades)
    }
  }
}

pub spec fn is_fair(attempt: Attempt, shades: [Shade], words: [Word]) -> Bool {
  attempt.cells.size == shades.size
    and is_made_of(attempt.cells, words)
    and attempt.error == summed_differences(attempt.cells, shades)
}

pub fn best_attempt(shades: [Shade], words: [Word]) -> Attempt {
  claim is_best(result, shades, words)

  // endings[n] is the best attempt at the last n cells.
  var endings: List<Attempt> = [Attempt { cells: [], error: 0 }]
  for size in 1..=shades.size {
    endings.push(best_ending(shades[shades.size - size..], endings, words))
  }

  endings[shades.size]
}

fn best_ending(shades: [Shade], endings: [Attempt], words: [Word]) -> Attempt {
  require shades.size > 0 and endings.size == shades.size

  var best = after_word(shades, 0, endings)
  rests = List.filled_by(shades.size + 1, size => after_word(shades, size, endings))
  for word in words {
    if word.size > shades.size { continue }
    rest = rests[word.size]
    if error_below(word, shades, best.error - rest.error) is some(error) {
      best = Attempt { cells: word + rest.cells, error: error + rest.error }
    }
  }

  best
}

// The best way to go on after a word of this size: a space and an ending, unless the row is full.
fn after_word(shades: [Shade], size: Size, endings: [Attempt]) -> Attempt {
  if size == shades.size { return Attempt { cells: [], error: 0 } }
  ending = endings[shades.size - size - 1]
  Attempt { cells: [space] + ending.cells, error: shades[size] + ending.error }
}

// The word's error on the first of these shades, if it's less than the limit. Most words are ruled
// out by a letter or two, which is what makes the search quick.
fn error_below(word: [u8], shades: [Shade], limit: Int) -> Int? {
  var total = 0
  for column, letter in word {
    total += difference(letter, shades[column])
    if total >= limit { return none }
  }

  total
}
