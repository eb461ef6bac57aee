// The built-in list of words.

// The word field holds this many letters.
pub const longest_draft = 20

// Every word can be typed into the field, with room to spare.
pub type Word = List<u8> where 0 < it.size < longest_draft and it.all(letter => letter is 'A'..='Z')

const listing: [u8] = embed "words.txt"

// In capitals, and in alphabetical order.
pub const words: List<Word> = read_words(listing)

// This runs as the page is built, so a mistake in the list stops the build.
pub fn read_words(text: [u8]) -> List<Word> {
  text.words().list().map(letters => Word.of(letters) else panic("a word can't be typed"))
}

pub fn find(letters: [u8]) -> Word? {
  claim (result is none) == not words.any(word => word == letters)
  claim if result is some(word) { word == letters and words.has(word) }

  words.first_where(word => word == letters)
}
