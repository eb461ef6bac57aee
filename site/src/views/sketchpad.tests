import test_tabs { BrowserTab, css, open_tab }
import ../helpers { is_warning, open_sample, saved_sheet }

with test_tabs

const pad_area = css(".pad")

pub fn open_pad() -> BrowserTab {
  tab = open_sample()
  go_to_pad(tab)
  tab
}

pub fn go_to_pad(tab: BrowserTab) {
  tab.click("New portrait")
  tab.type("Size", "miniature")
  tab.click("Your sketch")
}

// Points at the middle of one of a miniature's cells.
fn point_at_cell(tab: BrowserTab, row: Int, column: Int) {
  box = tab.bounding_box(pad_area)
  tab.point_at(
    pad_area,
    (F64(column) + 0.5) / 30.0 * box.width,
    (F64(row) + 0.5) / 27.0 * box.height,
  )
}

pub fn draw_across(tab: BrowserTab, row: Int, from: Int, to: Int) {
  point_at_cell(tab, row, from)
  tab.pointer_down()
  point_at_cell(tab, row, to)
  tab.pointer_up()
}

// Starts typing, and gives the picture's rows as digits.
fn picture(tab: BrowserTab) -> List<Text> {
  tab.click("Start typing")
  saved_sheet(tab).rows.map(row => row.shades)
}

fn is_bare(row: Str) -> Bool { row == "0".repeat(30) }

test "what's drawn becomes the picture, in the chosen paints" {
  tab = open_pad()
  draw_across(tab, 5, 5, 14)
  tab.click("Gray")
  draw_across(tab, 20, 15, 24)
  rows = picture(tab)
  expect rows[5][5..15] == "9999999999" and rows[20][15..25] == "4444444444"

  // The pointer passed over this row while it was up.
  expect is_bare(rows[12]) and tab.is_visible("Your Sketch")
}

test "a blank pad can't be typed, and a wipe or a stroke can be undone" {
  tab = open_pad()
  expect tab.is_disabled("Start typing")
  draw_across(tab, 5, 5, 14)
  draw_across(tab, 20, 5, 14)
  tab.click("Wipe")
  expect tab.is_disabled("Start typing")
  tab.click("Undo stroke")
  tab.click("Undo stroke")
  rows = picture(tab)
  expect not is_bare(rows[5]) and is_bare(rows[20])
}

test "closing the dialog in the middle of a stroke keeps the sketch and ends the stroke" {
  tab = open_pad()
  point_at_cell(tab, 5, 5)
  tab.pointer_down()
  tab.press("escape")
  tab.pointer_up()
  tab.click("New portrait")
  point_at_cell(tab, 20, 5)
  rows = picture(tab)
  expect not is_bare(rows[5]) and is_bare(rows[12])
}

test "a sitter can be drawn on, and the eraser takes ink away" {
  tab = open_pad()
  tab.click(css(".workbench .row button:last-child"))
  tab.click("Eraser")
  tab.click("Broad")
  draw_across(tab, 12, 0, 29)
  rows = picture(tab)
  expect is_bare(rows[12]) and not is_bare(rows[19])
}

test "a sketch outlasts a reload" {
  tab = open_pad()
  draw_across(tab, 5, 5, 14)
  tab.reload()
  go_to_pad(tab)
  expect tab.is_enabled("Start typing")
  expect picture(tab)[5][5..15] == "9999999999"
}

// Which of the rows that these tests draw across have ink on the pad.
pub fn inked_rows(tab: BrowserTab) -> List<Int> {
  box = tab.bounding_box(pad_area)
  [5, 12, 20].filter(row => {
    tab.color_at(css(".pad canvas"), box.width / 3.0, (F64(row) + 0.5) / 27.0 * box.height).r < 240
  })
}

test "whatever was last done to the pad, a reload shows it as it was" {
  set_time_limit(2m)
  tab = open_pad()
  draw_across(tab, 5, 5, 14)
  draw_across(tab, 20, 5, 14)
  last = each("Undo stroke", "Wipe", "sitter", "unfinished stroke")
  match last {
    "sitter" => tab.click(css(".workbench .row button:last-child"))
    "unfinished stroke" => {
      point_at_cell(tab, 12, 10)
      tab.pointer_down()
    }
    button => tab.click(button)
  }

  shown = inked_rows(tab)
  expect shown != [5, 20]
  tab.press("escape")
  if last == "unfinished stroke" { tab.pointer_up() }
  tab.reload()
  go_to_pad(tab)
  expect inked_rows(tab) == shown
}

fn press_times(tab: BrowserTab, key: Str, times: Int) {
  for _ in 0..times { tab.press(key) }
}

test "a sketch can be drawn with the keyboard alone" {
  tab = open_pad()

  // The tabs' panel is the first stop, and the pad is the second.
  press_times(tab, "tab", 2)
  tab.press("space")
  expect tab.is_enabled("Start typing")
  expect picture(tab)[13][14..16] == "99"
}

test "the keys draw what a mouse does, out to each edge, as one stroke" {
  set_time_limit(2m)
  (key, x, y) = each(("left", 0.0, 0.5), ("right", 1.0, 0.5), ("up", 0.5, 0.0), ("down", 0.5, 1.0))
  tab = open_pad()
  box = tab.bounding_box(pad_area)
  tab.focus(pad_area)
  tab.key_down("shift")
  press_times(tab, key, 20)
  tab.key_up("shift")
  by_keys = picture(tab)

  go_to_pad(tab)
  tab.click("Undo stroke")
  expect tab.is_disabled("Start typing")
  tab.point_at(pad_area, box.width / 2.0, box.height / 2.0)
  tab.pointer_down()
  tab.point_at(pad_area, x * box.width, y * box.height)
  tab.pointer_up()

  // A stroke's soft edge is a little darker when it's made in many steps.
  for row, shades in picture(tab) {
    for column, shade in shades.bytes { expect (Int(shade) - by_keys[row][column]).abs() <= 1 }
  }
}

test "without Shift the arrows move the brush, which shows, and draw nothing" {
  tab = open_pad()
  expect not tab.is_visible(css(".brush"))
  press_times(tab, "tab", 2)
  before = tab.bounding_box(css(".brush"))
  press_times(tab, "up", 8)
  expect tab.bounding_box(css(".brush")).y < before.y and tab.is_disabled("Start typing")
  tab.press("space")
  rows = picture(tab)
  expect rows[7][14..16] == "99" and is_bare(rows[13])
}

test "with no room to save, the pad keeps its strokes" {
  tab = open_pad()
  draw_across(tab, 5, 5, 14)
  tab.set_storage_full(true)
  draw_across(tab, 12, 5, 14)
  draw_across(tab, 20, 5, 14)
  expect inked_rows(tab) == [5, 12, 20]
  expect is_warning(tab)
}

test "Undo stroke goes back 50 strokes, and no further" {
  set_time_limit(3m)
  tab = open_tab("/")
  go_to_pad(tab)
  tab.focus(pad_area)
  press_times(tab, "space", 51)
  for _ in 0..50 {
    expect tab.is_enabled("Undo stroke")
    tab.click("Undo stroke")
  }

  expect tab.is_disabled("Undo stroke") and tab.is_enabled("Start typing")
}
