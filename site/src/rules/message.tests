fn reread(written: Str) -> Text fails Flaw { text(read(written)) }

test "words become capitals, and may repeat" {
  expect reread("Happy birthday, Dad!") == "HAPPY BIRTHDAY DAD"
  expect reread("mew Mew MEW") == "MEW MEW MEW"
}

test "any white space ends a word" {
  gap = each(" ", "\t", "\n", "\r\n", "\u{a0}", "\u{2009}", "\u{2028}", "\u{3000}", " \t ")
  expect reread("{gap}to{gap}Dad{gap}") == "TO DAD"
}

test "punctuation and symbols are ignored, and alone they make no word" {
  expect reread("we'll we’ll web,ill — «Jo-Jo» …") == "WELL WELL WEBILL JOJO"
  expect reread("I \u{2764}\u{fe0f} you\u{2764}\u{fe0f} 🎂") == "I YOU"
  expect read("").is_empty() and read(" ?! \n").is_empty()
}

test "the first digit or foreign letter is refused, and named" {
  expect read("Zoë") fails Flaw.foreign_letter("ë")
  expect read("Zoe\u{308}") fails Flaw.foreign_letter("e\u{308}")
  expect read("Straße 5") fails Flaw.foreign_letter("ß")
  expect read("to 爸爸") fails Flaw.foreign_letter("爸")
  expect read("Happy 40th") fails Flaw.digit("4")
  expect read("Happy ٤٠") fails Flaw.digit("٤")
  expect read("my better ½") fails Flaw.digit("½")
}

test "there may be 40 words, but not 41" {
  expect read("a - ".repeat(40)).size == 40
  expect read("a ".repeat(41)) fails Flaw.too_many_words(41)
}

test "a message reads back from its own text" (message: Message) {
  expect read(text(message)) == message
}

test "a long message's opening stops at a word, if it can" {
  expect opening(read("Happy birthday to us all")) == "HAPPY BIRTHDAY TO US ALL"
  expect opening(read("Happy birthday to us all, Dad")) == "HAPPY BIRTHDAY TO US ALL…"
  expect opening(read("Happy birthday to my dearest")) == "HAPPY BIRTHDAY TO MY…"
  expect opening(read("a".repeat(30))) == "A".repeat(24) + "…"
}
