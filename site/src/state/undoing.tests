import test_tabs { open_tab }
import ../helpers { is_warning, on_shelf, row_figures, says_separate, typed }

with test_tabs

test "Undo goes back 200 changes, and no further" {
  set_time_limit(10m)
  tab = open_tab("/")
  tab.type("Word", "changes ")
  for _ in 0..100 {
    for _ in 0..2 { tab.press("backspace") }
    tab.paste("Word", "changes ")
  }

  for _ in 0..199 { tab.press("ctrl+z") }
  expect typed(tab, 15) == "" and tab.is_enabled("Undo")
  tab.press("ctrl+z")
  expect typed(tab, 15).trim() == "CHANGES" and row_figures(tab)[0] == "97"
  expect tab.is_disabled("Undo")
}

test "Undo and Redo work on words that had no room, and the portrait stays one" {
  set_time_limit(2m)
  tab = open_tab("/")
  tab.type("Word", "changes ")
  tab.set_storage_full(true)
  tab.type("Word", "fussy jut ")
  tab.click("Undo")
  expect row_figures(tab)[0] == "81" and is_warning(tab)
  tab.set_storage_full(false)
  tab.click("Try again")
  expect not is_warning(tab) and not says_separate(tab) and tab.is_enabled("Redo")
  tab.click("Redo")
  tab.reload()
  expect row_figures(tab)[0] == "76" and on_shelf(tab).is_empty()
}
