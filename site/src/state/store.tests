import test_tabs { BrowserTab, css, open_tab }
import ../helpers { on_shelf, open_rows, open_sample, row_figures, sample_row, shelf_button }
import ../helpers { start_portrait, title_in_hand, typed }

with test_tabs

fn saved_count(tab: BrowserTab) -> Int {
  tab.stored_keys(:unsent).count(name => name.starts_with("portrait/"))
}

test "a sheet that an earlier version saved opens, and is moved at its first change" {
  var rows = List.filled(27, sample_row(""))
  rows[1] = sample_row("009880111", text: "  WEB")
  tab = open_rows(rows)
  expect tab.is_visible("Row 2") and row_figures(tab) == ["3", "0", "89%"]
  expect saved_count(tab) == 0
  tab.type("Word", "    ill ")
  tab.reload()
  expect typed(tab, 2) == "  WEB ILL" and saved_count(tab) == 1
  expect tab.stored(:local, "sheet") is none
}

test "a portrait that's replaced stays saved, even one with no words" {
  tab = open_tab("/")
  start_portrait(tab)
  start_portrait(tab)
  expect saved_count(tab) == 3
}

test "words that had no room are saved by Try again" {
  tab = open_sample()
  tab.set_storage_full(true)
  tab.type("Word", "web ")
  tab.click("Try again")
  expect typed(tab, 2) == ""
  tab.set_storage_full(false)
  tab.click("Try again")
  expect typed(tab, 2) == "  WEB" and not tab.is_visible("Try again")
}

const unreadable = "Unreadable save"

fn says_unopened(tab: BrowserTab) -> Bool { tab.screen().contains("A save couldn’t be opened.") }

// Downloads the shelf's entry in this place.
fn downloaded(tab: BrowserTab, place: Int) -> Text {
  tab.click("Shelf")
  tab.click(shelf_button(place, "Download"))
  tab.click("Close")
  (tab.downloads().last() else panic("nothing was downloaded")).text()
}

test "a save with a row of the wrong width is reported, and kept on the shelf as it was" {
  var rows = List.filled(27, sample_row(""))
  rows[1] = sample_row("009880111", text: "  WEB")
  rows[5].shades = "0"
  tab = open_rows(rows)
  text = tab.stored(:local, "sheet")
  expect title_in_hand(tab) == "The Lodger" and says_unopened(tab)
  tab.type("Word", "changes ")
  for _ in 0..2 { tab.reload() }
  expect typed(tab, 15) == "  CHANGES" and not says_unopened(tab)
  expect on_shelf(tab) == [unreadable] and downloaded(tab, 1) == text
}
