// A tab whose work is waiting for room, while another goes on saving.
import test_tabs { BrowserTab, css, open_tab, wait }
import ../helpers {
  has_errors, is_warning, key_in_hand, on_shelf, open_from_shelf, open_sample, remove_from_shelf,
  row_figures, saved_sheet, says_separate, set_message, shown_tone, start_portrait, title_in_hand,
  typed,
}

with test_tabs

// The letters that are on the caret's row, whether or not they're saved.
fn shown_row(tab: BrowserTab) -> Text {
  tab.texts(css(".cell:not(.penciled) .letter .sr-only")).join("")
}

test "a tone and words that are waiting for room stay when another tab opens a portrait" {
  set_time_limit(3m)
  first = open_tab("/")
  first.type("Word", "changes ")
  title = start_portrait(first)
  second = open_tab("/")
  first.set_storage_full(true)
  first.click("Darker")
  first.type("Word", "web ill mew ")
  first.set_storage_full(false)
  open_from_shelf(second, 1)
  wait(1s)
  expect title_in_hand(second) == "The Lodger"
  expect title_in_hand(first) == title and shown_tone(first) == "Tone +1" and is_warning(first)
  expect shown_row(first) == "WEBILLMEW" and not first.screen().contains("couldn’t be opened")

  first.click("Try again")
  expect not says_separate(first)
  first.reload()
  expect title_in_hand(first) == title and shown_tone(first) == "Tone +1"
  words = saved_sheet(first).rows.map(row => row.text).join("")
  expect words.trim() == "WEB ILL MEW" and on_shelf(first) == ["The Lodger"]
  open_from_shelf(first, 1)
  expect typed(first, 15).trim() == "CHANGES"
}

test "waiting words become a separate portrait if another tab has typed on theirs" {
  set_time_limit(3m)
  first = open_tab("/")
  first.type("Word", "changes ")
  second = open_tab("/")
  second.press("pagedown")
  first.set_storage_full(true)
  first.type("Word", "fussy jut ")
  first.set_storage_full(false)
  second.type("Word", "shrank ")
  wait(1s)
  expect typed(second, 16).trim() == "SHRANK" and is_warning(first) and not says_separate(first)
  expect shown_row(first) == "CHANGESFUSSYJUT" and row_figures(first)[0] == "76"

  first.click("Try again")
  wait(1s)
  expect says_separate(first) and not is_warning(first)
  first.reload()
  expect typed(first, 15).trim() == "CHANGES FUSSY JUT" and typed(first, 16) == ""
  expect on_shelf(first) == ["The Lodger"]
  open_from_shelf(first, 1)
  expect typed(first, 15).trim() == "CHANGES" and row_figures(first)[0] == "97"
  first.click("Row below")
  expect typed(first, 16).trim() == "SHRANK" and row_figures(first)[0] == "164"
}

test "a new portrait first saves waiting words, apart from those that another tab typed" {
  set_time_limit(3m)
  first = open_tab("/")
  first.type("Word", "changes ")
  second = open_tab("/")
  second.press("pagedown")
  first.set_storage_full(true)
  first.type("Word", "fussy ")
  first.set_storage_full(false)
  second.type("Word", "shrank ")
  wait(1s)
  expect is_warning(first)

  title = start_portrait(first)
  wait(1s)
  expect says_separate(first) and not is_warning(first)
  for tab in [first, second] {
    expect title_in_hand(tab) == title
    expect on_shelf(tab, parts: "h3, dd")
      == ["The Lodger", "0 of 5", "7%", "The Lodger", "0 of 5", "9%"]
  }

  first.click("Undo")
  expect shown_row(first) == "CHANGESFUSSY" and row_figures(first)[0] == "81"
  expect has_errors(first, 1546, 901)
}

test "a waiting message is saved as a separate portrait when another tab removes its own" {
  set_time_limit(3m)
  first = open_sample()
  first.type("Word", "web ")
  second = open_tab("/")
  first.set_storage_full(true)
  set_message(first, "lil")
  first.set_storage_full(false)
  theirs = start_portrait(second)
  wait(1s)
  expect title_in_hand(second) == theirs and is_warning(first)

  // The first tab has the other's portrait on its shelf, but can't pull it from under that tab.
  remove_from_shelf(first, 1)
  expect first.is_visible("Another tab has opened {theirs}, so it wasn’t removed.")

  remove_from_shelf(second, 1)
  wait(1s)
  expect says_separate(first) and not is_warning(first) and on_shelf(first) == [theirs]
  expect saved_sheet(first).message == "LIL" and typed(first, 2) == "  WEB"
}

test "a first sheet that another tab only shelves isn't doubled by the words that were waiting" {
  set_time_limit(2m)
  (first, second) = (open_tab("/"), open_tab("/"))
  first.set_storage_full(true)
  first.type("Word", "changes ")
  first.set_storage_full(false)
  theirs = start_portrait(second)
  first.click("Try again")
  expect typed(first, 15).trim() == "CHANGES" and on_shelf(first) == [theirs]
  expect not says_separate(first)
}

test "words that had no room are saved once another tab makes some" {
  set_time_limit(2m)
  tab = open_sample()
  start_portrait(tab)
  name = key_in_hand(tab)
  tab.click("Undo")
  tab.set_storage_full(true)
  tab.type("Word", "web ")
  tab.set_storage_full(false)
  tab.store(:unsent, name, none)
  expect typed(tab, 2) == "  WEB" and not tab.is_visible("Try again")
}
