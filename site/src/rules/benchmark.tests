import ./ink
import ./vocabulary

fn best_text(shades: [Shade], words: [Word], fixed: Str = "") -> (Text, Int) {
  best = best_attempt(shades, fixed.pad_end(shades.size), words)
  (best.cells.utf8_lossy(), best.error)
}

test "a picture that's shaped like words gets those words" {
  words = vocabulary_of("I ME ILL")
  expect best_text([9, 8, 0, 1, 1, 1], words) == ("ME ILL", 0)
  expect best_text([0, 0, 1, 0], words) == ("  I ", 0)
}

test "the word that fits best at first isn't always the one to take" {
  // ME fits exactly, but needs a space after it. EMBER is off in four places, and costs less.
  expect best_text([9, 8, 9, 8, 8], vocabulary_of("ME")) == ("ME ME", 10)
  expect best_text([9, 8, 9, 8, 8], vocabulary_of("ME EMBER")) == ("EMBER", 4)
}

test "a word that's too long for the row isn't broken" {
  expect best_text([9, 8, 9], vocabulary_of("MEMBER")) == ("   ", 26)
}

test "there's an answer with no words, and with no cells" {
  expect best_text([3, 4], []) == ("  ", 7)
  expect best_text([], vocabulary_of("I")) == ("", 0)
}

fn vocabulary_of(text: Str) -> List<Word> { vocabulary.read_words(text) }

// Every row of this width that the words can make.
fn every_row(width: Int, words: [Word]) -> List<List<u8>> {
  var rows: List<List<u8>> = []
  if width == 0 {
    rows.push([])
  } else {
    for rest in every_row(width - 1, words) { rows.push(concat([" ", rest])) }
  }

  for word in words {
    if word.size == width { rows.push(word) }
    if word.size >= width { continue }
    for rest in every_row(width - word.size - 1, words) { rows.push(concat([word, " ", rest])) }
  }

  rows
}

test "it does as well as trying every row" (picture: List<Shade>) {
  shades = picture[..min(picture.size, 9)]
  words = vocabulary_of("A I ME IT COY WEB TILT MEMBER")
  rows = every_row(shades.size, words)
  best = best_attempt(shades, ink.blank(shades.size), words)
  expect rows.has(best.cells)
  expect best.error == ink.error(best.cells, shades)
  expect rows.map(cells => ink.error(cells, shades)).min() == best.error
}

test "a message word stays, with a space on each side" {
  words = vocabulary_of("I ME ILL")
  expect best_text([9, 8, 0, 1, 1, 1], words, fixed: "   LIL") == ("ME LIL", 0)
  expect best_text([9, 8, 0, 1, 1, 1], words, fixed: "  Q") == ("I Q  I", 26)
}

test "around a message word, it does as well as trying every row" (picture: List<Shade>, at: u8) {
  shades: List<Shade> = List.filled_by(10, column => picture.get(column) else 5)
  (start, words) = (Int(at) % 9, vocabulary_of("A I ME IT COY WEB TILT MEMBER"))
  rows = every_row(10, words + vocabulary_of("ZZ"))
    .filter(cells => cells.find('Z') == start and cells.find_last('Z') == start + 1)
  best = best_attempt(shades, "ZZ".pad_start(start + 2).pad_end(10), words)
  expect rows.has(best.cells)
  expect best.error == ink.error(best.cells, shades)
  expect rows.map(cells => ink.error(cells, shades)).min() == best.error
}
