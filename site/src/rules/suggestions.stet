// Words to try at the caret. There's one of each length, so the machine's benchmark can always be
// reached with them, and the puzzle is to choose the lengths and the spaces.
import ./benchmark
import ./ink { Shade, summed_differences }
import ./vocabulary { Word, longest_draft }

// `error` is just that of the word's own cells.
pub data Suggestion { word: Text, error: Int }

// The word is in the list, fits, and begins with what's been typed, and its error is right.
spec fn is_honest(offer: Suggestion, shades: [Shade], typed: [u8], words: [Word]) -> Bool {
  words.any(word => word == offer.word.bytes)
    and offer.word.size <= shades.size
    and offer.word.bytes.starts_with(typed)
    and offer.error == summed_differences(offer.word.bytes, shades)
}

// Any word that could go here has an offer of its length that's at least as close.
spec fn has_rival(offers: [Suggestion], word: Word, shades: [Shade], typed: [u8]) -> Bool {
  if word.size <= shades.size and word.starts_with(typed) {
    any offer in offers {
      offer.word.size == word.size and offer.error <= summed_differences(word, shades)
    }
  }
}

// `shades` runs from the caret as far as a word could, and `typed` is how the word has to begin.
pub fn suggest(shades: [Shade], typed: [u8], words: [Word]) -> List<Suggestion> {
  claim every suggestion in result { is_honest(suggestion, shades, typed, words) }

  // A word is only passed over if nobody asked for it, and it's no better than bare paper.
  claim every word in words {
    has_rival(result, word, shades, typed)
      or typed.is_empty()
        and summed_differences(word, shades) >= shades[..word.size].sum(shade => Int(shade))
  }

  var found = closest_of_each_length(shades, typed, words)
  if typed.is_empty() {
    found.retain(suggestion => beats_bare_paper(suggestion, shades))
  }

  // A word that has been typed in full comes first, so that Enter doesn't swap it for another.
  found.sort_by(it => (it.word.size != typed.size, error_rate(it, shades), -it.word.size))
  found
}

pub fn closest_of_each_length(shades: [Shade], typed: [u8], words: [Word]) -> List<Suggestion> {
  claim every suggestion in result { is_honest(suggestion, shades, typed, words) }
  claim every word in words { has_rival(result, word, shades, typed) }

  var closest: List<Suggestion?> = List.filled(longest_draft, none)
  for at, word in words {
    invariant closest.size == longest_draft and every size, found in closest {
      if found is some(offer) {
        offer.word.size == size and is_honest(offer, shades, typed, words)
      }
    }

    invariant every seen in words[..at] {
      if seen.size <= shades.size and seen.starts_with(typed) {
        closest[seen.size] is some(offer) and offer.error <= summed_differences(seen, shades)
      }
    }

    if word.size > shades.size or not word.starts_with(typed) { continue }

    // The first word of its length has no rival, and can't be off by more than 9 a letter.
    limit = closest[word.size]?.error else (word.size * ink.darkest + 1)
    if benchmark.error_below(word, shades, limit) is some(error) {
      closest[word.size] = Suggestion { word: word.utf8_lossy(), error }
    }
  }

  closest.filter_map(offer => offer)
}

fn beats_bare_paper(suggestion: Suggestion, shades: [Shade]) -> Bool {
  suggestion.error < shades[..suggestion.word.size].sum(shade => Int(shade))
}

// The error for each thousand cells. It counts the space after the word, which leaves a hole if it
// falls in a shadow.
fn error_rate(suggestion: Suggestion, shades: [Shade]) -> Int {
  size = suggestion.word.size
  if size == shades.size { return 1000 * suggestion.error / size }
  1000 * (suggestion.error + shades[size]) / (size + 1)
}
