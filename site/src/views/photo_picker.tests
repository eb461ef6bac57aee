import test_tabs { BrowserTab, becomes_true, css, wait }
import ../helpers { open_sample, saved_sheet }

with test_tabs

// A BMP that's 200 by 60. Its left half is dark gray, and its right half light gray.
fn wide_photo() -> List<u8> {
  var file: List<u8> = concat(["BM"])
  for field in [54 + 36_000, 0, 54, 40, 200, 60, 1 + 24 * 65_536, 0, 0, 0, 0, 0, 0] {
    file.put_le32(u32(field))
  }

  for at in 0..36_000 {
    file.push(if at / 3 % 200 < 100 { 70 } else { 160 })
  }

  file
}

fn choose(tab: BrowserTab, name: Str, contents: [u8]) {
  tab.add_file(name, "image/bmp", contents)
  tab.drop_files(css(".drop-zone"), [name])
}

fn open_picker() -> BrowserTab {
  tab = open_sample()
  tab.click("New portrait")
  tab.click("A photo")
  tab
}

test "the framed part of a photo becomes the picture, with its contrast stretched" {
  tab = open_picker()
  expect tab.is_disabled("Start typing")
  choose(tab, "wide.bmp", wide_photo())
  expect becomes_true(5s, () => tab.is_enabled("Start typing"))

  // Moving the frame to the right puts the edge between the halves left of the middle.
  tab.press_in(css(".zoomable-frame"), "right")
  tab.click("Start typing")
  shades = saved_sheet(tab).rows[18].shades
  expect shades.starts_with("999") and shades.ends_with("0".repeat(22))
}

test "a file that isn't a picture gets a sentence" {
  tab = open_picker()
  choose(tab, "notes.bmp", "These are notes.")
  expect becomes_true(5s, () => tab.is_visible("That file couldn’t be read as a picture."))
  expect tab.is_disabled("Start typing")
}

// The frame is moved to the right, so that it has more of the light half than of the dark.
fn open_framed() -> BrowserTab {
  tab = open_picker()
  choose(tab, "wide.bmp", wide_photo())
  expect becomes_true(5s, () => tab.is_enabled("Start typing"))
  tab.press_in(css(".zoomable-frame"), "right")
  tab
}

// Starts typing, once any new frame has settled, and gives a row of the picture.
fn middle_row(tab: BrowserTab) -> Text {
  wait(1s)
  tab.click("Start typing")
  copy saved_sheet(tab).rows[18].shades
}

test "closing the dialog doesn't lose how the photo was framed" {
  tab = open_framed()
  tab.press("escape")
  tab.click("New portrait")
  expect middle_row(tab).ends_with("0".repeat(22))
}

test "however the photo is left, it gives the same picture on coming back" {
  set_time_limit(2m)
  tab = open_framed()
  first = middle_row(tab)
  tab.click("New portrait")
  (away, back) =
    each(("A sitter", "A photo"), ("Your sketch", "A photo"), ("Cancel", "New portrait"))
  tab.click(away)
  tab.click(back)
  expect middle_row(tab) == first
}

test "a photo can be framed again, and so can another in its place" {
  tab = open_framed()
  first = middle_row(tab)
  tab.click("New portrait")
  if each(true, false) {
    tab.click("Frame it again")
  } else {
    choose(tab, "other.bmp", wide_photo())
  }

  expect becomes_true(5s, () => tab.is_visible(css(".zoomable-frame")))
  expect middle_row(tab) != first
}
