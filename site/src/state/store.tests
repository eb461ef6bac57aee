import test_tabs { BrowserTab, open_tab }
import ../helpers { open_rows, open_sample, row_figures, sample_row, start_portrait, typed }

with test_tabs

fn saved_count(tab: BrowserTab) -> Int {
  tab.stored_keys(:unsent).count(name => name.starts_with("portrait/"))
}

test "a sheet that an earlier version saved opens, and is moved at its first change" {
  var rows = List.filled(27, sample_row(""))
  rows[1] = sample_row("009880111", text: "  WEB")
  tab = open_rows(rows)
  expect tab.is_visible("Row 2") and row_figures(tab) == ["3", "0", "89%"]
  expect saved_count(tab) == 0
  tab.type("Word", "    ill ")
  tab.reload()
  expect typed(tab, 2) == "  WEB ILL" and saved_count(tab) == 1
  expect tab.stored(:local, "sheet") is none
}

test "a portrait that's replaced stays saved, even one with no words" {
  tab = open_tab("/")
  start_portrait(tab)
  start_portrait(tab)
  expect saved_count(tab) == 3
}

test "words that had no room are saved by Try again" {
  tab = open_sample()
  tab.set_storage_full(true)
  tab.type("Word", "web ")
  tab.click("Try again")
  expect typed(tab, 2) == ""
  tab.set_storage_full(false)
  tab.click("Try again")
  expect typed(tab, 2) == "  WEB" and not tab.is_visible("Try again")
}
