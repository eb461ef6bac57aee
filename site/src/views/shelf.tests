import json
import test_tabs { BrowserTab, css, open_tab }
import ../helpers {
  entry, on_shelf, open_from_shelf, open_on_touch_screen, open_rows, open_sample, remove_from_shelf,
  row_figures, sample_row, saved_sheet, set_message, sheet_figures, show_shelf, start_portrait,
  title_in_hand, typed,
}
import ../rules/saved { SavedRow, SavedSheet }

with test_tabs

test "a portrait that's replaced is on the shelf after a reload, and opens as it was left" {
  tab = open_tab("/")
  tab.type("Word", "changes ")
  expect tab.is_visible("Row 15") and row_figures(tab) == ["97", "26", "32%"]
  other_title = start_portrait(tab)
  tab.reload()
  expect on_shelf(tab, parts: "h3, .size, dd") == ["The Lodger", "40 × 36", "0 of 5", "4%"]

  tab.click("Shelf")
  tab.click("Open The Lodger")
  expect tab.is_visible("Row 15") and row_figures(tab) == ["97", "26", "32%"]
  expect typed(tab, 15) == "  CHANGES" and sheet_figures(tab) == ["0 of 5", "4%"]
  expect on_shelf(tab) == [other_title]
}

// The title in hand, and then the shelf's.
pub fn titles(tab: BrowserTab) -> List<Text> { [title_in_hand(tab)] + on_shelf(tab) }

test "Open, Undo and Redo swap a portrait with the one in hand, and Remove is final" {
  set_time_limit(2m)
  tab = open_sample()
  (a, b) = ("Sample", start_portrait(tab))
  tab.type("Word", "owl ")
  with_word = saved_sheet(tab)
  c = start_portrait(tab, sitter: 1)
  expect titles(tab) == [c, b, a]
  open_from_shelf(tab, 2)
  expect titles(tab) == [a, c, b]
  tab.click("Undo")
  expect titles(tab) == [c, a, b]
  tab.click("Undo")
  expect titles(tab) == [b, c, a] and saved_sheet(tab) == with_word
  expect with_word.rows.any(row => row.text.contains("OWL"))
  tab.click("Redo")
  expect titles(tab) == [c, b, a]

  // Removing one asks first, and is final.
  show_shelf(tab)
  tab.click("Remove Sample")
  tab.click("Cancel")
  tab.click("Close")
  expect titles(tab) == [c, b, a] and tab.is_enabled("Undo") and tab.is_enabled("Redo")
  remove_from_shelf(tab, 2)
  for _ in 0..2 {
    expect titles(tab) == [c, b] and tab.is_disabled("Undo") and tab.is_disabled("Redo")
    tab.reload()
  }
}

test "sheets with the same title and picture stay separate" {
  set_time_limit(2m)
  tab = open_sample()
  title = start_portrait(tab)
  start_portrait(tab)
  tab.click("Let the machine type it")
  start_portrait(tab)
  expect titles(tab) == [title, title, title, "Sample"]
  open_from_shelf(tab, 2)
  expect saved_sheet(tab).rows.count(row => row.is_machines) == 0
  open_from_shelf(tab, 2)
  expect saved_sheet(tab).rows.count(row => row.is_machines) == 1
}

test "an empty shelf says what it's for" {
  tab = open_sample()
  tab.click("Shelf")
  expect tab.has_text(css(".shelf"), "the one that you were on is kept here")
}

test "a sheet with no row that counts has no score, and its likeness is its letters" {
  var rows = List.filled(27, sample_row(""))
  for row in 2..7 {
    rows[row] = SavedRow { ..sample_row("9".repeat(30)), is_machines: true }
  }

  tab = open_rows(rows)
  start_portrait(tab)
  start_portrait(tab)
  show_shelf(tab)
  expect tab.texts(css("{entry(2)} :is(h3, .size, dd)")) == ["Sample", "30 × 27"]

  // The likeness is 100 by 120. The newer sheet has a face in its picture, but no letters.
  (bare, inked) = (css("{entry(1)} canvas"), css("{entry(2)} canvas"))
  for x in [30.0, 50.0, 70.0] {
    expect tab.color_at(bare, x, 20.0).r > 240 and tab.color_at(bare, x, 60.0).r > 240
    expect tab.color_at(inked, x, 20.0).r < 180 and tab.color_at(inked, x, 60.0).r > 240
  }
}

test "with no room, the player is told, and stays on the sheet" {
  set_time_limit(2m)
  tab = open_sample()
  way = each("first new", "new", "Open", "Undo", "Redo")
  if way != "first new" { start_portrait(tab) }
  if way == "Redo" { tab.click("Undo") }
  (before, figures) = (titles(tab), sheet_figures(tab))
  steps = (tab.is_enabled("Undo"), tab.is_enabled("Redo"))
  tab.set_storage_full(true)
  match way {
    "first new" | "new" => start_portrait(tab, sitter: 1)
    "Open" => {
      open_from_shelf(tab, 1)
      tab.click("Close")
    }
    button => tab.click(button)
  }

  expect tab.has_text(css(".toasts"), "Your sheet couldn’t be kept")
  expect titles(tab) == before and (tab.is_enabled("Undo"), tab.is_enabled("Redo")) == steps
  tab.reload()
  expect titles(tab) == before and sheet_figures(tab) == figures
}

test "words that were waiting for room go on the shelf with their sheet" {
  tab = open_sample()
  tab.set_storage_full(true)
  tab.type("Word", "web ")
  tab.set_storage_full(false)
  start_portrait(tab)
  expect not tab.is_visible("Try again")
  tab.reload()
  expect on_shelf(tab, parts: "dd") == ["0 of 2", "46%"]
}

test "a portrait can be removed when there's no room, which keeps the words that are waiting" {
  tab = open_sample()
  start_portrait(tab)
  tab.click("Undo")
  tab.set_storage_full(true)
  tab.type("Word", "web ")
  remove_from_shelf(tab, 1)
  expect titles(tab) == ["Sample"] and row_figures(tab)[0] == "3"
}

test "the shelf works from the keyboard" {
  set_time_limit(2m)
  tab = open_sample()
  start_portrait(tab)
  kept = start_portrait(tab, sitter: 1)
  tab.press_in("Shelf", "enter")
  expect tab.is_focused("Close")
  for key in ["tab", "tab", "enter"] { tab.press(key) }
  while not tab.is_focused("Remove for good") { tab.press("tab") }
  tab.press("enter")
  expect tab.texts(css(".shelf h3")) == ["Sample"]
  tab.press("tab")
  expect tab.is_focused("Open Sample")
  tab.press("enter")
  expect tab.is_focused("Word") and titles(tab) == ["Sample", kept]
  tab.press_in("Shelf", "enter")
  tab.press("escape")
  expect tab.is_focused("Shelf")
}

test "the shelf fits a small phone, and its last sheet can be reached" {
  set_time_limit(2m)
  tab = open_on_touch_screen(360, 740)
  for number in 0..30 {
    sheet = SavedSheet {
      title: "From a Photograph {number}",
      rows: List.filled(27, sample_row("9")),
    }

    tab.store(:unsent, "portrait/{number.zero_pad(2)}", json.encode(sheet), is_heard: false)
  }

  expect tab.bounding_box("New portrait").y == tab.bounding_box("Undo").y
  tab.tap("Shelf")
  box = tab.bounding_box(css(".shelf"))
  expect box.x >= 0.0
    and box.x + box.width <= 360.0
    and box.y >= 0.0
    and box.y + box.height <= 740.0
  expect not tab.overflows_horizontally(css("html, .shelf, .shelf ul, .entry"))
  for _ in 0..2 { tab.scroll_by(css(".shelf ul"), 0.0, 9000.0) }
  tab.tap("Open From a Photograph 29")
  expect title_in_hand(tab) == "From a Photograph 29"
}

test "the shelf shows how each message begins, and fits it on a phone" {
  set_time_limit(2m)
  tab = open_sample()
  tab.resize(360, 740)
  set_message(tab, "Happy birthday to my dearest Dad")
  start_portrait(tab)
  start_portrait(tab, sitter: 1)
  set_message(tab, "w".repeat(30))
  start_portrait(tab)
  show_shelf(tab)
  expect tab.texts(css("{entry(1)} .message")) == ["“{"W".repeat(24)}…”"]
  expect tab.count(css("{entry(2)} .message")) == 0
  expect tab.texts(css("{entry(3)} .message")) == ["“HAPPY BIRTHDAY TO MY…”"]
  expect not tab.overflows_horizontally(css(".shelf, .shelf ul, .entry"))
}
