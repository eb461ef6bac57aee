import test_tabs { BrowserTab, css, open_tab, wait }
import ../helpers {
  copied_rows, has_errors, is_warning, key_in_hand, lightness, on_shelf, open_from_shelf,
  open_on_touch_screen, open_sample, row_figures, saved_sheet, set_message, shown_tone, stage,
  stage_color, start_portrait, stored_text, title_in_hand, typed,
}

with test_tabs

// The picture in the caret's row.
fn shades(tab: BrowserTab) -> Text { tab.texts(css(".cell .shade")).join("") }

fn click_twice(tab: BrowserTab, button: Str) {
  for _ in 0..2 { tab.click(button) }
}

test "Darker adds one to the tone, up to +2" {
  set_time_limit(2m)
  tab = open_tab("/")
  expect shown_tone(tab) == "Tone 0"
  tab.click("Darker")
  expect shown_tone(tab) == "Tone +1" and shades(tab).starts_with("0048777765")
  expect row_figures(tab)[..2] == ["167", "28"] and has_errors(tab, 1884, 1044)
  tab.click("Darker")
  expect row_figures(tab)[..2] == ["203", "36"] and has_errors(tab, 2234, 1266)
  expect shown_tone(tab) == "Tone +2" and tab.is_disabled("Darker") and tab.is_enabled("Lighter")
}

test "Lighter takes one off, down to −2, and Darker brings the picture back" {
  set_time_limit(2m)
  tab = open_tab("/")
  click_twice(tab, "Lighter")
  expect shown_tone(tab) == "Tone −2" and shades(tab).starts_with("0015444432")
  expect row_figures(tab)[..2] == ["72", "16"] and has_errors(tab, 1126, 695)
  expect tab.is_disabled("Lighter")
  click_twice(tab, "Darker")
  expect row_figures(tab)[..2] == ["131", "26"] and has_errors(tab, 1596, 901)
}

test "typed words stay and are scored afresh, and the old picture comes back after a reload" {
  set_time_limit(2m)
  tab = open_sample()
  tab.type("Word", "web ill ")
  expect row_figures(tab)[2] == "100%"
  tab.click("Darker")
  expect shades(tab).starts_with("009990222") and typed(tab, 2) == "  WEB ILL"
  expect row_figures(tab) == ["5", "2", "90%"]
  tab.click("Row above")
  expect tab.is_visible("Take over this row") and row_figures(tab) == ["1", "1", "–"]
  tab.click("Row below")
  tab.click("Darker")
  expect shades(tab).starts_with("009990333") and row_figures(tab) == ["8", "2", "82%"]
  tab.reload()
  click_twice(tab, "Lighter")
  expect shades(tab).starts_with("009880111") and row_figures(tab) == ["0", "0", "100%"]
}

test "a lighter picture keeps its lightest cells" {
  tab = open_sample()
  tab.type("Word", "web ill ")
  tab.click("Lighter")
  expect shades(tab).starts_with("008770111") and row_figures(tab) == ["3", "0", "88%"]
  expect has_errors(tab, 3 + 24, 0)
  tab.click("Row above")
  expect shades(tab) == "878".pad_end(30, fill: '0')
  click_twice(tab, "Row below")
  expect shades(tab) == "888".pad_start(30, fill: '0')
}

test "each press is one step for Undo" {
  tab = open_sample()
  tab.type("Word", "web ")
  tab.click("Darker")
  tab.type("Word", "ill ")
  expect row_figures(tab)[0] == "5"
  tab.click("Undo")
  expect row_figures(tab)[0] == "8" and shown_tone(tab) == "Tone +1"
  tab.click("Undo")
  expect row_figures(tab)[0] == "3" and shown_tone(tab) == "Tone 0" and typed(tab, 2) == "  WEB"
  tab.click("Redo")
  expect row_figures(tab)[0] == "8" and shown_tone(tab) == "Tone +1"
}

test "the tone stays with its portrait, and one that's out of range can't be read" {
  set_time_limit(3m)
  tab = open_tab("/")
  click_twice(tab, "Darker")
  name = key_in_hand(tab)
  start_portrait(tab)
  expect shown_tone(tab) == "Tone 0"
  tab.reload()
  open_from_shelf(tab, 1)
  expect title_in_hand(tab) == "The Lodger" and shown_tone(tab) == "Tone +2"
  expect has_errors(tab, 2234, 1266)

  text = stored_text(tab, name).replace(`"tone":2`, `"tone":3`)
  tab.store(:unsent, name, text, is_heard: false)
  tab.reload()
  expect on_shelf(tab)[0] == "Unreadable save" and tab.stored(:unsent, name) == text
}

test "on a phone, Darker darkens the picture's frame and the machine's from across the room" {
  set_time_limit(2m)
  width = each(320, 360)
  tab = open_on_touch_screen(width, 740)
  for part in ["Lighter", css(".tone output"), "Darker"] {
    box = tab.bounding_box(part)
    expect box.x >= 0.0 and box.x + box.width <= F64(width) and box.y + box.height <= 740.0
  }

  // These are on the cheek.
  tab.type("Distance", "100")
  (picture, machines) = (lightness(tab, 112.0, 345.0), lightness(tab, 628.0, 345.0))
  tab.tap("Darker")
  expect lightness(tab, 112.0, 345.0) < picture - 10
    and lightness(tab, 628.0, 345.0) < machines - 10
  expect tab.value("Distance") == "100" and shown_tone(tab) == "Tone +1"
  tab.tap("Lighter")
  expect shown_tone(tab) == "Tone 0" and not tab.overflows_horizontally(css("html"))
}

test "the blue guide, the offers and the hint follow the tone" {
  set_time_limit(2m)
  tab = open_sample()
  tab.type("Word", "web ")
  tab.click("Hint")

  // This is in row 3's last cell.
  guide = stage_color(tab, 692.0, 106.0)
  expect tab.texts(css("[role=option]"))[0].starts_with("ILL")
  click_twice(tab, "Darker")
  expect not tab.texts(css("[role=option]"))[0].starts_with("ILL")
  for _ in 0..4 { tab.click("Lighter") }
  expect stage_color(tab, 692.0, 106.0).r > guide.r + 20
  tab.click("Let the machine type it")
  words = copied_rows(tab)[1]
  tab.click("Undo")
  for column, letter in words.pad_end(30).bytes {
    expect (tab.count(css(".cell.hinted:nth-child({column + 1})")) == 1) == (letter != ' ')
  }
}

test "a press drops the letters in the field, and leaves the caret" {
  tab = open_sample()
  tab.type("Word", "web il")
  tab.click("Lighter")
  expect tab.value("Word") == "" and tab.is_focused("Word") and typed(tab, 2) == "  WEB"
  expect tab.is_visible("Row 2") and tab.count(css(".cell.caret:nth-child(7)")) == 1
}

test "the buttons work from the keyboard, even once one of them is disabled" {
  tab = open_sample()
  tab.focus("Step back")
  for key in ["tab", "tab", "enter"] { tab.press(key) }
  expect shown_tone(tab) == "Tone +1" and tab.is_focused("Darker")
  for key in ["space", "enter"] { tab.press(key) }
  expect shown_tone(tab) == "Tone +2"
  for key in ["shift+tab", "enter"] { tab.press(key) }
  expect shown_tone(tab) == "Tone +1" and tab.is_focused("Lighter")
}

// MEE is exact in row 2 at tone 0. At +1 the three rows tie, so it goes to the first.
test "the message moves to its best place, and a reload or Undo finds it where it was" {
  set_time_limit(2m)
  tab = open_sample()
  set_message(tab, "mee")
  expect copied_rows(tab)[..2] == ["MEW", "  MEE"]
  tab.click("Darker")
  expect copied_rows(tab)[..2] == ["MEE", ""] and has_errors(tab, 2 + 33 + 27, 2 + 2 + 1)
  tab.click("Undo")
  expect copied_rows(tab)[..2] == ["MEW", "  MEE"]
  tab.click("Redo")
  tab.reload()
  expect copied_rows(tab)[..2] == ["MEE", ""]
}

test "a press that would move the message into a typed word changes nothing, and says why" {
  set_time_limit(2m)
  tab = open_sample()
  set_message(tab, "mee")
  tab.click("Darker")
  (words, named, advice) = each(
    ("web ", "WEB in row 2", "that word"),
    ("i me ", "I in row 2 and 1 more of your words", "those words"),
  )
  tab.type("Word", words)
  tab.reload()
  tab.type("Word", "il")
  before = saved_sheet(tab)
  click_twice(tab, "Lighter")
  wait(1s)
  expect tab.count("OK") == 1
    and tab.is_visible(
      "Lighter would move your message into {named}. First erase {advice}, or remove the message."
    )
  expect saved_sheet(tab) == before and shown_tone(tab) == "Tone +1"
  expect tab.value("Word") == "IL" and tab.is_disabled("Undo")
  tab.press_in("Clear row", "enter")
  tab.click("Lighter")
  wait(1s)
  expect tab.count("OK") == 0
  expect shown_tone(tab) == "Tone 0" and copied_rows(tab)[..2] == ["MEW", "  MEE"]
}

test "with no room to save, a tone waits in the tab with a warning, as words do" {
  tab = open_sample()
  tab.set_storage_full(true)
  tab.click("Darker")
  expect shown_tone(tab) == "Tone +1" and saved_sheet(tab).tone is none
  expect is_warning(tab)
  tab.set_storage_full(false)
  tab.click("Try again")
  expect saved_sheet(tab).tone == 1
}

test "the largest sheet changes tone with forty words on it, and comes back after a reload" {
  set_time_limit(3m)
  tab = open_sample()
  tab.click("New portrait")
  tab.type("Size", "grand")
  tab.click("Start typing")
  text = "HAPPY BIRTHDAY TO MY DEAR OLD DAD FROM US ALL ".repeat(4)
  tab.click("Message")
  tab.paste("Your words", text)
  wait(500ms)
  tab.click("Confirm")
  tab.click("Darker")
  (rows, errors) = (copied_rows(tab), tab.name_of(stage))
  expect shown_tone(tab) == "Tone +1" and rows.join(" ").words().list().join(" ") == text.trim()
  tab.reload()
  expect copied_rows(tab) == rows and tab.name_of(stage) == errors
}
