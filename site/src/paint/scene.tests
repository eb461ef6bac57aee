// What's painted on the stage. Most of these open two sheets that differ in one way, and see which
// pixels differ.
import test_tabs { BrowserTab, TestColor, open_tab }
import ../helpers { open_rows, sample_row, set_message, stage }
import ./layout { Box }

with test_tabs

// A miniature whose rows are all alike.
fn open_pattern(shades: Str, text: Str) -> BrowserTab {
  open_rows(List.filled(27, sample_row(shades, text: text)), browser: "{shades} {text}")
}

// Stands at this distance, and reads a grid of points in a part of the wall.
fn look(tab: BrowserTab, distance: Int, part: Box, across: Int, down: Int) -> List<TestColor> {
  tab.type("Distance", "{distance}")
  camera = Camera { distance: F64(distance) / 100.0 }
  zoom = tab.bounding_box(stage).width / layout.stage_size
  var colors = List<TestColor>()
  for row in 0..down {
    for column in 0..across {
      x = part.left + part.width * (F64(column) + 0.5) / F64(across)
      y = part.top + part.height * (F64(row) + 0.5) / F64(down)
      (left, top) = (camera.origin().x + x * camera.scale(), camera.origin().y + y * camera.scale())
      colors.push(tab.color_at(stage, left * zoom, top * zoom))
    }
  }

  colors
}

// Frame -1 has the picture, 0 the player's sheet and 1 the machine's.
fn in_frame(frame: Int, part: Box) -> Box {
  Box { ..part, left: part.left + F64(frame) * layout.frame_spacing }
}

fn look_at_paper(tab: BrowserTab, distance: Int, frame: Int) -> List<TestColor> {
  look(tab, distance, in_frame(frame, layout.paper), 17, 9)
}

test "from a distance, the same letters look the same, whatever the picture" {
  set_time_limit(2m)
  words = "  ILL   MEMBER     A"
  dark = open_pattern("9".repeat(30), words)
  striped = open_pattern("000777".repeat(5), words)

  // Nor do the caret and the letters that aren't a word yet show.
  striped.type("Word", "memb")
  for distance in [25, 60, 100] {
    expect look_at_paper(dark, distance, 0) == look_at_paper(striped, distance, 0)
  }

  // Up close the guide tells them apart, and from afar other letters do.
  expect look_at_paper(dark, 0, 0) != look_at_paper(striped, 0, 0)
  other = open_pattern("9".repeat(30), "  ILL   LITTLE     A")
  expect look_at_paper(dark, 100, 0) != look_at_paper(other, 100, 0)
}

test "the machine's attempt is painted from its own letters, and not the picture or the player's" {
  set_time_limit(2m)

  // The machine puts an A on each of these cells, whether it's a 5 or a 7.
  gray = open_pattern("00050".repeat(6), "")
  darker = open_pattern("00070".repeat(6), "MEMBER MEMBER")
  expect look_at_paper(gray, 100, 1) == look_at_paper(darker, 100, 1)
  expect look_at_paper(gray, 100, -1) != look_at_paper(darker, 100, -1)
  expect look_at_paper(gray, 100, 1) != look_at_paper(open_pattern("00010".repeat(6), ""), 100, 1)
}

test "from across the room, each letter is a smudge of its own darkness" {
  tab = open_pattern("", "ILL JETTY CUFF BOOK BANANA BEE")

  // Each of these columns is between two letters as dark as its own.
  for (column, darkness) in [(1, 1), (7, 2), (11, 3), (17, 5), (23, 6), (28, 8)] {
    cell = layout.cell(:miniature, 13, column)
    down_the_middle = Box { ..cell, height: 3.0 * cell.height }
    lightest = look(tab, 100, down_the_middle, 1, 31).map(color => color.r).max() else 0

    // The paper's red is 248 and the ink's is 28, and the haze is 0.7. One darker would be 17 less.
    expect (lightest - (248 - 220 * 7 * darkness / 90)).abs() <= 5
  }
}

test "up close, each letter has ink in proportion to its darkness" {
  set_time_limit(2m)

  // Between them, these have a letter of each darkness. The caret is on the first row.
  tab = open_pattern("", "IT US OH GEM")
  for at, column in [0, 1, 3, 4, 6, 7, 9, 10, 11] {
    colors = look(tab, 0, layout.cell(:miniature, 13, column), 19, 23)

    // Under the faintest blue, the paper's red is 240. A step of darkness inks 7.3% of a cell.
    inked = F64(colors.sum(color => max(240 - color.r, 0))) / F64((240 - 28) * colors.size)
    expect (inked / 0.073 - F64(at + 1)).abs() < 0.5
  }
}

// A miniature with these rows at the top, each as its shades and its words. The rest is bare.
fn open_top(top: [(Text, Text)]) -> BrowserTab {
  var rows = List.filled(27, sample_row(""))
  for number, (shades, text) in top { rows[number] = sample_row(shades, text: text) }
  open_rows(rows, browser: top.map(((shades, text)) => "{shades} {text}").join(","))
}

// The digits on the label under a frame, which follow the word "error".
fn look_at_label(tab: BrowserTab, frame: Int) -> List<TestColor> {
  look(tab, 100, in_frame(frame, Box { left: 30.0, top: 650.0, width: 90.0, height: 40.0 }), 20, 4)
}

test "each label has the error of the sheet above it" {
  set_time_limit(2m)

  // The player's errors are 27, 27 and 10. The machine's MEW has errors of 1, 2 and 1.
  first = open_top([("999", "")])
  as_bad = open_top([("999", "MEW"), ("999", "MEW"), ("988", "")])
  better = open_top([("999", "ME")])
  expect look_at_label(first, 0) == look_at_label(as_bad, 0)
  expect look_at_label(first, 0) != look_at_label(better, 0)
  expect look_at_label(first, 1) != look_at_label(as_bad, 1)
  expect look_at_label(first, 1) == look_at_label(better, 1)
}

// How far a row's score reaches to the left, in the margin where they all end together.
fn score_width(tab: BrowserTab, row: Int) -> Int {
  middle = layout.cell(:miniature, row, 0).grown(-9.0)
  var width = 0
  for at, color in look(tab, 0, Box { ..middle, left: 304.0, width: 52.0 }, 52, 3) {
    if color.g < 200 { width = max(width, 52 - at % 52) }
  }

  width
}

test "the margin's scores have the right number of digits, and a row that doesn't count has none" {
  set_time_limit(2m)

  // Words fit these shades exactly, so an I gains 1 of 10 in the third row and 1 of 11 in the next.
  tab = open_top([("989", ""), ("989", "MEW"), ("1060111", "I"), ("106011101", "I")])
  (hundred, ten, nine) = (score_width(tab, 1), score_width(tab, 2), score_width(tab, 3))

  // A digit is about 8 wide, and the percent sign 15.
  expect 5 <= hundred - ten <= 12 and 5 <= ten - nine <= 12 and 15 <= nine <= 28
  expect score_width(tab, 4) == 0
}

// Neither the blue guide, the red ribbon nor the black ink has more red and blue than green.
fn is_violet(color: TestColor) -> Bool { color.r > color.g + 20 and color.b > color.r + 20 }

// Which of these cells of The Lodger have any violet along their middle.
fn violet_cells(tab: BrowserTab, distance: Int, frame: Int, row: Int, columns: [Int]) -> List<Int> {
  columns.filter(column => {
    cell = in_frame(frame, layout.cell(:portrait, row - 1, column - 1))
    look(tab, distance, cell.grown(-1.0), 9, 2).any(is_violet)
  })
}

test "up close only the message is violet, and from afar none of it is, in either frame" {
  set_time_limit(3m)
  tab = open_tab("/")
  set_message(tab, "Happy birthday, Dad!")
  (row, start, size) = each((2, 16, 5), (4, 25, 8), (5, 11, 3))
  word = List.filled_by(size, at => start + at)
  expect violet_cells(tab, 0, 0, row, List.filled_by(size + 8, at => start - 4 + at)) == word
  expect violet_cells(tab, 0, 0, row + 4, word).is_empty()
  for frame in [0, 1] { expect violet_cells(tab, 100, frame, row, word).is_empty() }
}

test "from a quarter of the way back, a message looks just as the same words do when typed" {
  set_time_limit(2m)
  (typed, fixed) = (open_top([("989", "MEW")]), open_top([("989", "")]))
  set_message(fixed, "mew")
  word = Box { ..layout.cell(:miniature, 0, 0), width: 60.0 }
  expect look(fixed, 0, word, 15, 3).any(is_violet)
  for (distance, frame) in [(25, 0), (100, 0), (100, 1)] {
    part = in_frame(frame, word)
    expect look(fixed, distance, part, 15, 3) == look(typed, distance, part, 15, 3)
  }
}
