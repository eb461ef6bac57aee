// The page's own capitals. An ordinary font's M has only about twice the ink of its I, and differs
// from one device to the next. Here each letter is drawn with a round pen, whose width makes its
// ink proportional to its darkness. A test measures that.
import ../rules/point { Point }

pub const cell_width = 12.0
pub const cell_height = 16.0

// This much of the cell is kept clear on each side, so that heavy letters don't run together.
const side_bearing = 0.45
const leading = 0.7

// `path` is in SVG's notation, and is to be stroked with round ends and corners.
pub data Glyph { path: Text, pen_width: F64 }

// A letter's pen width, and then its skeleton. Each point is an x and a y from 0 to 8. The line
// bends toward one that's marked with a ~, and the pen is lifted at a comma.
table design(letter: u8) -> (F64, Str) {
  'A'  => (2.60, "08 30 50 88, 15 75")
  'B'  => (2.66, "08 00 40 ~70 72 ~74 44 04, 44 ~84 86 ~88 58 08")
  'C'  => (1.31, "82 ~70 40 ~00 04 ~08 48 ~78 86")
  'D'  => (2.75, "08 00 30 ~80 84 ~88 38 08")
  'E'  => (3.22, "80 00 08 88, 04 64")
  'F'  => (1.49, "80 10 18, 14 64")
  'G'  => (3.02, "81 ~70 40 ~00 04 ~08 48 ~88 85 55")
  'H'  => (2.45, "00 08, 80 88, 04 84")
  'I'  => (0.60, "20 60, 40 48, 28 68")
  'J'  => (1.04, "30 80, 60 65 ~68 38 ~18 16")
  'K'  => (2.05, "00 08, 70 05, 33 88")
  'L'  => (0.68, "20 28 78")
  'M'  => (3.27, "08 00 10 45 70 80 88")
  'N'  => (2.10, "08 00 88 80")
  'O'  => (1.98, "40 ~80 84 ~88 48 ~08 04 ~00 40")
  'P'  => (2.00, "08 00 40 ~80 82 ~85 45 05")
  'Q'  => (3.07, "40 ~80 84 ~88 48 ~08 04 ~00 40, 55 88")
  'R'  => (2.52, "08 00 40 ~80 82 ~84 44 04, 44 88")
  'S'  => (1.51, "71 ~60 40 ~00 02 ~04 44 ~84 86 ~88 48 ~18 07")
  'T'  => (1.15, "00 80, 40 48")
  'U'  => (1.23, "00 05 ~08 48 ~88 85 80")
  'V'  => (2.04, "00 48 80")
  'W'  => (3.27, "00 08 18 43 78 88 80")
  'X'  => (1.72, "00 88, 80 08")
  'Y'  => (1.16, "00 44 80, 44 48")
  'Z'  => (1.58, "00 80 08 88")
  else => (0.0, "")
}

// From A to Z.
pub const glyphs: List<Glyph> = List.filled_by(26, at => cut(u8('A' + at)))

// A space has none.
pub fn glyph_number(letter: u8) -> Size? {
  if letter is not 'A'..='Z' { return none }
  letter - 'A'
}

type Stroke = List<Point>

fn cut(letter: u8) -> Glyph {
  (pen_width, skeleton) = design(letter)
  Glyph { path: strokes(skeleton, pen_width).map(to_path).join(""), pen_width }
}

fn strokes(skeleton: Str, pen_width: F64) -> List<Stroke> {
  skeleton.split(',').list().map(points => stroke(points, pen_width))
}

fn stroke(points: Str, pen_width: F64) -> Stroke {
  var line = List<Point>(), bend: Point? = none
  for word in points.words() {
    if word.strip_prefix("~") is some(digits) {
      bend = place(digits, pen_width)
    } else if bend.take() is some(toward) and line.last() is some(from) {
      line += curve(from, toward, place(word, pen_width))
    } else {
      line.push(place(word, pen_width))
    }
  }

  line
}

// A wider pen is kept further from the edges, so that every letter is the same size outside.
fn place(digits: Str, pen_width: F64) -> Point {
  (left, top) = (side_bearing + pen_width / 2.0, leading + pen_width / 2.0)
  Point {
    x: left + F64(digits[0] - '0') / 8.0 * (cell_width - 2.0 * left),
    y: top + F64(digits[1] - '0') / 8.0 * (cell_height - 2.0 * top),
  }
}

fn curve(from: Point, bend: Point, to: Point) -> List<Point> {
  List.filled_by(6, step => {
    along = F64(step + 1) / 6.0
    from.toward(bend, along).toward(bend.toward(to, along), along)
  })
}

fn to_path(line: Stroke) -> Text {
  "M" + line.map(point => "{point.x.to_fixed(2)} {point.y.to_fixed(2)}").join("L")
}
