// The page's own capitals. An ordinary font's M has only about twice the ink of its I, and differs
// from one device to the next. Here each letter is drawn with a round pen, whose width is chosen at
// build time so that the letter's ink is in proportion to its darkness.
import ../rules/ink
import ../rules/point { Point }

pub const cell_width = 12.0
pub const cell_height = 16.0

// The part of its cell that a letter covers, for each step of darkness.
pub const ink_per_shade = 0.073

// This much of the cell is kept clear on each side, so that heavy letters don't run together.
const side_bearing = 0.45
const leading = 0.7

// `path` is in SVG's notation, and is to be stroked with round ends and corners.
pub data Glyph { path: Text, pen_width: F64 }

// Each point is an x and a y from 0 to 8. The line bends toward one that's marked with a ~, and the
// pen is lifted at a comma.
table skeleton_of(letter: u8) -> Str {
  'A'  => "08 30 50 88, 15 75"
  'B'  => "08 00 40 ~70 72 ~74 44 04, 44 ~84 86 ~88 58 08"
  'C'  => "82 ~70 40 ~00 04 ~08 48 ~78 86"
  'D'  => "08 00 30 ~80 84 ~88 38 08"
  'E'  => "80 00 08 88, 04 64"
  'F'  => "80 10 18, 14 64"
  'G'  => "81 ~70 40 ~00 04 ~08 48 ~88 85 55"
  'H'  => "00 08, 80 88, 04 84"
  'I'  => "20 60, 40 48, 28 68"
  'J'  => "30 80, 60 65 ~68 38 ~18 16"
  'K'  => "00 08, 70 05, 33 88"
  'L'  => "20 28 78"
  'M'  => "08 00 10 45 70 80 88"
  'N'  => "08 00 88 80"
  'O'  => "40 ~80 84 ~88 48 ~08 04 ~00 40"
  'P'  => "08 00 40 ~80 82 ~85 45 05"
  'Q'  => "40 ~80 84 ~88 48 ~08 04 ~00 40, 55 88"
  'R'  => "08 00 40 ~80 82 ~84 44 04, 44 88"
  'S'  => "71 ~60 40 ~00 02 ~04 44 ~84 86 ~88 48 ~18 07"
  'T'  => "00 80, 40 48"
  'U'  => "00 05 ~08 48 ~88 85 80"
  'V'  => "00 48 80"
  'W'  => "00 08 18 43 78 88 80"
  'X'  => "00 88, 80 08"
  'Y'  => "00 44 80, 44 48"
  'Z'  => "00 80 08 88"
  else => ""
}

// From A to Z.
pub const glyphs: List<Glyph> = List.filled_by(26, at => cut(u8('A' + at)))

// A space has none.
pub fn glyph_number(letter: u8) -> Size? {
  if letter is not 'A'..='Z' { return none }
  letter - 'A'
}

type Stroke = List<Point>

fn cut(letter: u8) -> Glyph {
  skeleton = skeleton_of(letter)
  wanted = F64(ink.darkness(letter)) * ink_per_shade
  var thin = 0.0, thick = 6.0
  for _ in 0..9 {
    middle = (thin + thick) / 2.0
    if coverage(strokes(skeleton, middle), middle) < wanted {
      thin = middle
    } else {
      thick = middle
    }
  }

  Glyph { path: strokes(skeleton, thick).map(to_path).join(""), pen_width: thick }
}

fn strokes(skeleton: Str, pen_width: F64) -> List<Stroke> {
  skeleton.split(',').list().map(points => stroke(points, pen_width))
}

fn stroke(points: Str, pen_width: F64) -> Stroke {
  var line = List<Point>(), bend: Point? = none
  for word in points.words() {
    if word.strip_prefix("~") is some(digits) {
      bend = place(digits, pen_width)
    } else if bend.take() is some(toward) and line.last() is some(from) {
      line += curve(from, toward, place(word, pen_width))
    } else {
      line.push(place(word, pen_width))
    }
  }

  line
}

// A wider pen is kept further from the edges, so that every letter is the same size outside.
fn place(digits: Str, pen_width: F64) -> Point {
  (left, top) = (side_bearing + pen_width / 2.0, leading + pen_width / 2.0)
  Point {
    x: left + F64(digits[0] - '0') / 8.0 * (cell_width - 2.0 * left),
    y: top + F64(digits[1] - '0') / 8.0 * (cell_height - 2.0 * top),
  }
}

fn curve(from: Point, bend: Point, to: Point) -> List<Point> {
  List.filled_by(6, step => {
    along = F64(step + 1) / 6.0
    from.toward(bend, along).toward(bend.toward(to, along), along)
  })
}

fn to_path(line: Stroke) -> Text {
  "M" + line.map(point => "{point.x.to_fixed(2)} {point.y.to_fixed(2)}").join("L")
}

// The part of the cell that's inked. The golden ratio scatters the samples evenly, where a grid
// would miss a hairline or count it twice.
fn coverage(lines: [Stroke], pen_width: F64) -> F64 {
  samples = 1597
  var inked = 0
  for at in 0..samples {
    turn = F64(at) * 0.6180339887
    sample = Point {
      x: (F64(at) + 0.5) / F64(samples) * cell_width,
      y: (turn - turn.floor()) * cell_height,
    }

    if lines.any(line => is_near(sample, line, pen_width / 2.0)) { inked += 1 }
  }

  F64(inked) / F64(samples)
}

fn is_near(point: Point, line: Stroke, reach: F64) -> Bool {
  for at in 1..line.size {
    if point.distance_to_segment(line[at - 1], line[at]) <= reach { return true }
  }

  false
}
