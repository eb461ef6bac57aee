test "each letter's ink is in proportion to its darkness" {
  for at, glyph in glyphs {
    letter = u8('A' + at)
    inked = coverage(strokes(skeleton_of(letter), glyph.pen_width), glyph.pen_width)
    expect (inked / ink_per_shade - F64(ink.darkness(letter))).abs() < 0.1
  }
}

test "coverage measures a stroke's area" {
  // A stroke from top to bottom that's 3 wide covers a quarter of a cell that's 12 wide.
  line: Stroke = [Point { x: 5.0, y: 0.0 }, Point { x: 5.0, y: 16.0 }]
  expect (coverage([line], 3.0) - 0.25).abs() < 0.005
}
