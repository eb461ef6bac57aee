import ../rules/ink

// The part of its cell that a letter covers, for each step of darkness.
const ink_per_shade = 0.073

test "each letter's ink is in proportion to its darkness" {
  letter = u8('A' + each(0..26))
  (pen_width, skeleton) = design(letter)
  inked = coverage(strokes(skeleton, pen_width), pen_width)
  expect (inked / ink_per_shade - F64(ink.darkness(letter))).abs() < 0.1
}

test "coverage measures a stroke's area" {
  // A stroke from top to bottom that's 3 wide covers a quarter of a cell that's 12 wide.
  line: Stroke = [Point { x: 5.0, y: 0.0 }, Point { x: 5.0, y: 16.0 }]
  expect (coverage([line], 3.0) - 0.25).abs() < 0.005
}

// The part of the cell that's inked. The golden ratio scatters the samples evenly, where a grid
// would miss a hairline or count it twice.
fn coverage(lines: [Stroke], pen_width: F64) -> F64 {
  samples = 1597
  var inked = 0
  for at in 0..samples {
    turn = F64(at) * 0.6180339887
    sample = Point {
      x: (F64(at) + 0.5) / F64(samples) * cell_width,
      y: (turn - turn.floor()) * cell_height,
    }

    if lines.any(line => is_near(sample, line, pen_width / 2.0)) { inked += 1 }
  }

  F64(inked) / F64(samples)
}

fn is_near(point: Point, line: Stroke, reach: F64) -> Bool {
  for at in 1..line.size {
    if point.distance_to_segment(line[at - 1], line[at]) <= reach { return true }
  }

  false
}

test "each letter is painted with its own design, and nothing else has one" {
  for code in 0..256 {
    letter = u8(code)
    glyph = glyph_number(letter).map(number => glyphs[number])
    expect glyph == if letter is 'A'..='Z' { some(cut(letter)) } else { none }
  }
}
