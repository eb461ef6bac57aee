// The player's own words, which needn't be in the list, and how they're read from what's written.
import unicode

pub const most_words = 40

pub type MessageWord = List<u8> where it.size > 0 and it.all(letter => letter is 'A'..='Z')

// A sheet with no message has one of no words.
pub type Message = List<MessageWord> where it.size <= most_words

pub type Flaw = digit(Text) | foreign_letter(Text) | too_many_words(Int)

pub fn read(text: Str) -> Message fails Flaw {
  var words = List<MessageWord>()
  for written in unicode.words(text) {
    if first_flaw(written) is some(flaw) { fail flaw }

    // Punctuation by itself isn't a word.
    letters = written.bytes.upper_ascii().filter(letter => letter is 'A'..='Z')
    if MessageWord.of(letters) is some(word) { words.push(word) }
  }

  Message.of(words) else fail Flaw.too_many_words(words.size)
}

// Punctuation and symbols are passed over, since the word that's left still reads as it was meant.
fn first_flaw(written: Str) -> Flaw? {
  var last_letter: Char? = none
  for character in written.chars {
    match unicode.category(character) {
      :decimal_number | :letter_number | :other_number => return :digit("{character}")

      // An ë may come as an e and then its dots. The marks that only style an emoji are invisible.
      :nonspacing_mark | :spacing_mark | :enclosing_mark => if last_letter is some(letter)
          and not unicode.is_default_ignorable(character) {
        return :foreign_letter("{letter}{character}")
      }
      :uppercase_letter | :lowercase_letter | :titlecase_letter | :modifier_letter
          | :other_letter => {
        if character is not 'A'..='Z' | 'a'..='z' { return :foreign_letter("{character}") }
        last_letter = character
      }
      else => last_letter = none
    }
  }

  none
}

pub fn text(message: Message) -> Text { message.map(word => word.utf8_lossy()).join(" ") }

const opening_size = 24

// How the message begins. It's cut short at a space, unless its first word is too long.
pub fn opening(message: Message) -> Text {
  whole = text(message)
  if whole.size <= opening_size { return whole }
  end = whole.bytes[..opening_size + 1].find_last(' ') else opening_size
  "{whole[..end]}…"
}
