import random
import ./benchmark

// The ticket's sample. MEW fits row 1, and row 3 but for 1, and WEB and ILL fit row 2.
fn sample() -> Survey {
  var rows = List.filled(27, "")
  (rows[0], rows[1], rows[2]) = ("989", "009880111", "999".pad_start(30, fill: '0'))
  Survey(rows.map(row => row.pad_end(30, fill: '0').bytes.map(digit => Shade(digit - '0'))))
}

// The row and column of each word, counted from 1.
fn places(rows: [List<u8>]) -> List<(Int, Int)> {
  var found = List<(Int, Int)>()
  for number, row in rows {
    for column, letter in row {
      if letter != ' ' and (column == 0 or row[column - 1] == ' ') {
        found.push((number + 1, column + 1))
      }
    }
  }

  found
}

fn placed(survey: Survey, text: Str) -> (List<(Int, Int)>, Int)? {
  placing = try survey.place(message.read(text) catch _ { panic("not a message") })
  (places(placing.rows), placing.error)
}

test "words go where they cost the machine least, in order, and in a tie the earliest" {
  survey = sample()
  expect placed(survey, "") == ([], 1)
  expect placed(survey, "lil") == ([(2, 7)], 1)
  expect placed(survey, "mem") == ([(1, 1)], 1)
  expect placed(survey, "lil mem") == ([(2, 7), (3, 28)], 1)
  expect placed(survey, "ill web") == ([(2, 7), (3, 28)], 2)
  expect placed(survey, "mew mew mew") == ([(1, 1), (2, 3), (3, 28)], 2)
  expect placed(survey, "mum") == ([(1, 1)], 6)
}

test "a message has no placing unless it fits" {
  (survey, word) = (sample(), "abcdefghijklmno ")
  expect placed(survey, "a".repeat(30)) is not none and placed(survey, "a".repeat(31)) is none
  expect placed(survey, word.repeat(28)) is none
  expect placed(survey, word.repeat(27))?.0.map(place => place.0)
    == List.filled_by(27, at => at + 1)
}

// Every way to add these words to the rows, from this place on, with the earliest first.
fn every_placing(
  rows: [List<u8>],
  words: [List<u8>],
  row: Int,
  column: Int,
) -> List<List<List<u8>>> {
  word = words.first() else return [copy rows]
  if row == rows.size { return [] }
  if column + word.size > rows[row].size { return every_placing(rows, words, row + 1, 0) }
  var with_word: List<List<u8>> = copy rows
  for at, letter in word { with_word[row][column + at] = letter }
  every_placing(with_word, words[1..], row, column + word.size + 1)
    + every_placing(rows, words, row, column + 1)
}

test "it takes the first of the best placings that trying them all finds" (seed: Int) {
  set_time_limit(2m)
  var rng = random.new(seed)

  // With few shades and few words, there are many ties.
  (width, palette) = (3 + rng.below(5), [[0, 0, 1], [0, 9, 8], [1, 5, 9], [6, 6, 6]][rng.below(4)])
  picture =
    List.filled_by(1 + rng.below(3), _ => List.filled_by(width, _ => Shade(palette[rng.below(3)])))
  written =
    List.filled_by(rng.below(5), _ => ["I", "L", "A", "MM", "QZ", "LIL", "BANANA"][rng.below(7)])

  var known = Map<(Int, List<u8>), Int>(), best: (List<List<u8>>, Int)? = none
  blank = List.filled(picture.size, ink.blank(width))
  for rows in every_placing(blank, written.map(word => concat([word])), 0, 0) {
    var error = 0
    for number, fixed in rows {
      if not known.has((number, fixed)) {
        known[(number, fixed)] =
          benchmark.best_attempt(picture[number], fixed, vocabulary.words).error
      }

      error += known[(number, fixed)]
    }

    if best is none or best is some((_, lowest)) and error < lowest { best = (rows, error) }
  }

  expect Survey(picture).place(message.read(written.join(" "))).map(it => (it.rows, it.error))
    == best
}
