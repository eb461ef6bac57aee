// How dark each letter is, and how far a row of letters is from the picture.

pub const darkest = 9
pub const space: u8 = ' '

// A cell of the picture, from 0 for bare paper to 9 for the deepest shadow.
pub type Shade = Int where 0 <= it <= darkest

// The vowels are spread along the scale, so that there are light words as well as dark ones.
pub table darkness(letter: u8) -> Shade {
  'I' or 'L'               => 1
  'J' or 'T' or 'Y'        => 2
  'C' or 'F' or 'U'        => 3
  'S' or 'V' or 'X' or 'Z' => 4
  'K' or 'O' or 'P'        => 5
  'A' or 'H' or 'N'        => 6
  'D' or 'G' or 'R'        => 7
  'B' or 'E' or 'Q'        => 8
  'M' or 'W'               => 9
  else                     => 0
}

// Spaces are brightest, I makes the highlights and M the shadows.
claim darkness(space) == 0

claim every letter: u8 {
  if letter is 'A'..='Z' { 0 < darkness('I') <= darkness(letter) <= darkness('M') }
}

// The searches look a letter up here, which is quicker than asking the table.
pub const darknesses: List<Shade> = List.filled_by(256, letter => darkness(u8(letter)))

pub fn difference(letter: u8, shade: Shade) -> Int {
  claim result >= 0
  claim darkness(letter) + result == shade or darkness(letter) - result == shade

  (darkness(letter) - shade).abs()
}

// The brief's definition: a row's error is the sum of its differences from the picture.
pub spec fn summed_differences(cells: [u8], shades: [Shade]) -> Int {
  range_list(0, cells.size).sum(column => difference(cells[column], shades[column]))
}

pub fn error(cells: [u8], shades: [Shade]) -> Int {
  require cells.size == shades.size
  claim result == summed_differences(cells, shades)

  var total = 0
  for column, letter in cells { total += difference(letter, shades[column]) }
  total
}

pub proof fn error_splits(cells: [u8], shades: [Shade], at: Int) {
  require cells.size == shades.size and 0 <= at <= cells.size
  claim summed_differences(cells, shades)
    == summed_differences(cells[..at], shades) + summed_differences(cells[at..], shades[at..])
}

pub fn blank(width: Size) -> List<u8> { List.filled(width, space) }

// The letters of one darkness, in alphabetical order.
pub fn letters_of(shade: Shade) -> List<u8> {
  "ABCDEFGHIJKLMNOPQRSTUVWXYZ".bytes.filter(letter => darkness(letter) == shade)
}
