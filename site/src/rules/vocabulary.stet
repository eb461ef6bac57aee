// The built-in list of words.
import ./ink { space }

pub type Word = List<u8> where it.size > 0 and not it.has(space)

const listing: [u8] = embed "words.txt"

// In capitals, and in alphabetical order.
pub const words: List<Word> = read_words(listing)

pub fn read_words(text: [u8]) -> List<Word> {
  text.words().list().filter_map(letters => Word.of(letters))
}

pub fn find(letters: [u8]) -> Word? {
  claim (result is none) == not words.any(word => word == letters)
  claim if result is some(word) { word == letters and words.has(word) }

  words.first_where(word => word == letters)
}
