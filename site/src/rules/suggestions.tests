import ./benchmark
import ./vocabulary

fn listed(shades: [Shade], typed: Str) -> List<Text> {
  words = vocabulary.read_words("A I IT ME WE WEB WET WEBS MEMBER")
  suggest(shades, typed, words).map(suggestion => "{suggestion.word} {suggestion.error}")
}

test "the closest word of each length that fits is offered, and the best comes first" {
  // With the space after them, these are off by 0 in 4 cells, 4 in 5, 8 in 3 and 11 in 2.
  expect listed([9, 8, 8, 0, 0], "") == ["WEB 0", "WEBS 4", "ME 0", "A 3"]
}

test "typing narrows the list, and a whole word leads it" {
  expect listed([9, 8, 8, 0, 0], "W") == ["WEB 0", "WEBS 4", "WE 0"]
  expect listed([9, 8, 8, 0, 0], "WE") == ["WE 0", "WEB 0", "WEBS 4"]
  expect listed([9, 8, 8, 0, 0], "MEM") == []
}

test "nothing is offered for bare paper unless it's asked for" {
  expect listed([0, 0, 0], "") == [] and listed([], "") == []
  expect listed([0, 0, 0], "I") == ["I 1", "IT 3"]
}

test "wherever the machine has a word, one that's as good is offered" (picture: List<Shade>) {
  shades = picture[..min(picture.size, 20)]
  words = vocabulary.read_words("A I IT ME COY WEB TILT BANANA MEMBER")
  var start = 0
  for word in benchmark.best_attempt(shades, ink.blank(shades.size), words).cells.split(' ') {
    if not word.is_empty() {
      error = ink.error(word, shades[start..start + word.size])
      expect suggest(shades[start..], "", words)
        .any(it => it.word.size == word.size and it.error == error)
    }

    start += word.size + 1
  }
}
