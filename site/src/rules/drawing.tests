test "white is shade 0 and black is 9, in every format" (format: Format) {
  shades =
    Drawing.of((x, y) => if x < width / 2 and y < height / 3 { 1.0 } else { 0.0 }).shades(format)
  expect shades.size == format.rows
  for row, cells in shades {
    expect cells.size == format.columns
    for column, shade in cells {
      expect shade == if column < format.columns / 2 and row < format.rows / 3 { 9 } else { 0 }
    }
  }
}

test "a cell has the average of its pixels, rounded to the nearest shade" {
  // A miniature's cell is six pixels wide. Four of them black make 6, and 0.3 of 9 is nearest to 3.
  expect Drawing.of((x, _) => if x % 6 < 4 { 1.0 } else { 0.0 }).shades(:miniature)[5][7] == 6
  expect Drawing.of((_, _) => 0.3).shades(:portrait)[0][0] == 3
}

test "a stroke covers what's within its radius, and may run off the edge" {
  var sketch = Drawing.blank()
  expect not sketch.shows_up(:miniature)
  sketch.stroke(Point { x: -500.0, y: 12.0 }, Point { x: 54.0, y: 12.0 }, 5.0, 1.0)
  shades = sketch.shades(:miniature)
  expect shades[1][..9].all(shade => shade == 9) and shades[1][11..].all(shade => shade == 0)
  expect shades[3].all(shade => shade == 0) and sketch.shows_up(:miniature)
}
