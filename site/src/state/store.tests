import test_tabs { BrowserTab, open_tab }
import ../helpers {
  key_in_hand, on_shelf, open_rows, open_sample, remove_from_shelf, row_figures, sample_row,
  shelf_button, start_portrait, stored_text, title_in_hand, typed,
}

with test_tabs

fn saved_count(tab: BrowserTab) -> Int {
  tab.stored_keys(:unsent).count(name => name.starts_with("portrait/"))
}

test "a sheet that an earlier version saved opens, and is moved at its first change" {
  var rows = List.filled(27, sample_row(""))
  rows[1] = sample_row("009880111", text: "  WEB")
  tab = open_rows(rows)
  expect tab.is_visible("Row 2") and row_figures(tab) == ["3", "0", "89%"]
  expect saved_count(tab) == 0
  tab.type("Word", "    ill ")
  tab.reload()
  expect typed(tab, 2) == "  WEB ILL" and saved_count(tab) == 1
  expect tab.stored(:local, "sheet") is none
}

test "a portrait that's replaced stays saved, even one with no words" {
  tab = open_tab("/")
  start_portrait(tab)
  start_portrait(tab)
  expect saved_count(tab) == 3
}

const unreadable = "Unreadable save"

fn says_unopened(tab: BrowserTab) -> Bool { tab.screen().contains("A save couldn’t be opened.") }

// Downloads the shelf's entry in this place.
fn downloaded(tab: BrowserTab, place: Int) -> Text {
  tab.click("Shelf")
  tab.click(shelf_button(place, "Download"))
  tab.click("Close")
  (tab.downloads().last() else panic("nothing was downloaded")).text()
}

test "a save with a row of the wrong width is reported, and kept on the shelf as it was" {
  var rows = List.filled(27, sample_row(""))
  rows[1] = sample_row("009880111", text: "  WEB")
  rows[5].shades = "0"
  tab = open_rows(rows)
  text = tab.stored(:local, "sheet")
  expect title_in_hand(tab) == "The Lodger" and says_unopened(tab)
  tab.type("Word", "changes ")
  for _ in 0..2 { tab.reload() }
  expect typed(tab, 15) == "  CHANGES" and not says_unopened(tab)
  expect on_shelf(tab) == [unreadable] and downloaded(tab, 1) == text
}

fn damaged(text: Str, way: Int) -> Text {
  match way {
    0 => ""
    1 => text[..text.size / 2]
    2 => text.replace("009880111", "9")
    3 => text.replace("is_machines", "typist")
    else => " Ünreadable\r\n\t\"\\ 🖋 "
  }
}

test "any damaged save is kept as it was until it's removed, and hides no other" {
  set_time_limit(5m)
  (place, way) = each(("in hand", 0), ("in hand", 1), ("heard", 2), ("shelved", 3), ("shelved", 4))
  tab = open_sample()
  tab.type("Word", "web ")
  name = key_in_hand(tab)
  text = damaged(stored_text(tab, name), way)
  other = start_portrait(tab)
  if place != "shelved" { tab.click("Undo") }
  tab.store(:unsent, name, text, is_heard: place == "heard")
  if place != "heard" { tab.reload() }
  expect says_unopened(tab) == (place != "shelved")

  expected: List<Text> = if place == "shelved" {
    [other, unreadable]
  } else {
    ["The Lodger", unreadable, other]
  }

  for button in ["Next row", "Let the machine type it"] { tab.click(button) }
  newest = start_portrait(tab, sitter: 1)
  tab.reload()
  expect title_in_hand(tab) == newest and on_shelf(tab) == expected and downloaded(tab, 2) == text

  remove_from_shelf(tab, 2)
  tab.reload()
  expect on_shelf(tab) == expected.filter(title => title != unreadable)
}
