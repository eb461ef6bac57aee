// What the word field keeps of whatever is typed or pasted into it.
import ./vocabulary { Word, longest_draft }

// Each white space character becomes one space.
pub fn with_plain_spaces(typed: Str) -> List<u8> {
  var spaced = ""
  for character in typed.chars {
    spaced.push_char(if character.is_space() { ' ' } else { character })
  }

  spaced.into_bytes()
}

// The letters, in capitals. Anything else is ignored.
spec fn spelled(typed: [u8]) -> [u8] { typed.upper_ascii().filter(letter => letter is 'A'..='Z') }

pub fn letters_in(typed: [u8]) -> Text {
  claim result.bytes == spelled(typed)[..min(spelled(typed).size, longest_draft)]

  letters = typed.upper_ascii().filter(letter => letter is 'A'..='Z')
  letters[..min(letters.size, longest_draft)].utf8_lossy()
}

// The field lets every word through, in either case, and never cuts something longer down to one.
pub proof fn words_come_through(typed: [u8], word: Word) {
  claim if typed.upper_ascii() == word { letters_in(typed).bytes == word }
  claim (letters_in(typed).bytes == word) == (spelled(typed) == word)
}
