import test_tabs { BrowserTab, css, open_tab, wait }
import ../helpers {
  has_errors, is_warning, key_in_hand, on_shelf, open_from_shelf, open_sample, remove_from_shelf,
  row_figures, save_elsewhere, saved_sheet, says_separate, set_message, sheet_figures, shown_tone,
  start_portrait, swap_elsewhere, title_in_hand, typed,
}

with test_tabs

// Another tab types OWL in row 6 while this one is frozen, so that it isn't told.
fn miss_a_word(tab: BrowserTab) {
  tab.hide()
  save_elsewhere(tab, (edit sheet) => sheet.rows[5].text = "OWL", is_heard: false)
  tab.show()
}

test "a tab that slept through another's typing doesn't erase it with its next word" {
  tab = open_sample()
  tab.type("Word", "web ")
  miss_a_word(tab)
  tab.type("Word", "ill ")
  expect typed(tab, 2) == "  WEB ILL" and typed(tab, 6) == "OWL"
}

test "nothing that changes the sheet erases a word that this tab hasn't heard of" {
  set_time_limit(2m)
  tab = open_sample()
  tab.type("Word", "web ill ")
  tab.click("Undo")
  for _ in 0..2 { tab.click("Left") }
  miss_a_word(tab)
  match each("Undo", "Redo", "Backspace", "Clear row", "Let the machine type it", "offer", "new") {
    "offer" => tab.press_in("Word", "enter")
    "new" => for button in ["New portrait", "Start typing", "Undo"] { tab.click(button) }
    button => tab.click(button)
  }

  expect typed(tab, 6) == "OWL"
}

test "what a frozen tab does to the portrait that it shows never lands on another" {
  set_time_limit(2m)
  tab = open_sample()
  tab.type("Word", "web ill ")
  tab.click("Left")
  swap = swap_elsewhere(tab, is_heard: false)
  way = each("owl ", " owl ", "offer", "Backspace", "Clear row", "Let the machine type it", "Undo")
  match way {
    "owl " => tab.type("Word", "owl ")
    " owl " => tab.paste("Word", " owl ")
    "offer" => {
      tab.type("Word", "ow")
      tab.press("enter")
    }
    button => tab.click(button)
  }

  expect swap.are_both_unchanged(tab)
  expect way == "Undo" or tab.has_text(css("#complaint"), "Another tab has changed portraits")
}

test "a frozen tab's Undo doesn't erase a word that another tab left on the shelf" {
  tab = open_sample()
  tab.type("Word", "web ")
  name = key_in_hand(tab)
  start_portrait(tab)
  theirs = save_elsewhere(
    tab,
    (edit sheet) => sheet.rows[1].text = "  WEB ILL",
    is_heard: false,
    name: name,
  )
  tab.click("Undo")
  expect tab.stored(:unsent, name) == theirs and on_shelf(tab, parts: "dd") == ["1 of 2", "51%"]
}

test "with no room to save, the page says so, and keeps the words until there is" {
  tab = open_sample()
  tab.set_storage_full(true)
  tab.type("Word", "web ill ")
  expect row_figures(tab)[0] == "0" and typed(tab, 2) == ""
  expect is_warning(tab)
  tab.set_storage_full(false)
  tab.type("Word", "owl ")
  expect typed(tab, 2) == "  WEB ILL OWL"
}

test "a tone and words that are waiting for room stay when another tab opens a portrait" {
  set_time_limit(3m)
  first = open_tab("/")
  first.type("Word", "changes ")
  title = start_portrait(first)
  second = open_tab("/")
  first.set_storage_full(true)
  first.click("Darker")
  first.type("Word", "web ill mew ")
  first.set_storage_full(false)
  open_from_shelf(second, 1)
  wait(1s)
  expect title_in_hand(second) == "The Lodger"
  expect title_in_hand(first) == title and shown_tone(first) == "Tone +1" and is_warning(first)
  expect shown_row(first) == "WEBILLMEW" and not first.screen().contains("couldn’t be opened")

  first.click("Try again")
  expect not says_separate(first)
  first.reload()
  expect title_in_hand(first) == title and shown_tone(first) == "Tone +1"
  words = saved_sheet(first).rows.map(row => row.text).join("")
  expect words.trim() == "WEB ILL MEW" and on_shelf(first) == ["The Lodger"]
  open_from_shelf(first, 1)
  expect typed(first, 15).trim() == "CHANGES"
}

test "waiting words become a separate portrait if another tab has typed on theirs" {
  set_time_limit(3m)
  first = open_tab("/")
  first.type("Word", "changes ")
  second = open_tab("/")
  second.press("pagedown")
  first.set_storage_full(true)
  first.type("Word", "fussy jut ")
  first.set_storage_full(false)
  second.type("Word", "shrank ")
  wait(1s)
  expect typed(second, 16).trim() == "SHRANK" and is_warning(first) and not says_separate(first)
  expect shown_row(first) == "CHANGESFUSSYJUT" and row_figures(first)[0] == "76"

  first.click("Try again")
  wait(1s)
  expect says_separate(first) and not is_warning(first)
  first.reload()
  expect typed(first, 15).trim() == "CHANGES FUSSY JUT" and typed(first, 16) == ""
  expect on_shelf(first) == ["The Lodger"]
  open_from_shelf(first, 1)
  expect typed(first, 15).trim() == "CHANGES" and row_figures(first)[0] == "97"
  first.click("Row below")
  expect typed(first, 16).trim() == "SHRANK" and row_figures(first)[0] == "164"
}

test "a waiting message is saved as a separate portrait when another tab removes its own" {
  set_time_limit(3m)
  first = open_sample()
  first.type("Word", "web ")
  second = open_tab("/")
  first.set_storage_full(true)
  set_message(first, "lil")
  first.set_storage_full(false)
  theirs = start_portrait(second)
  wait(1s)
  expect title_in_hand(second) == theirs and is_warning(first)

  // The first tab has the other's portrait on its shelf, but can't pull it from under that tab.
  remove_from_shelf(first, 1)
  expect first.is_visible("Another tab has opened {theirs}, so it wasn’t removed.")

  remove_from_shelf(second, 1)
  wait(1s)
  expect says_separate(first) and not is_warning(first) and on_shelf(first) == [theirs]
  expect saved_sheet(first).message == "LIL" and typed(first, 2) == "  WEB"
}

test "a first sheet that another tab only shelves isn't doubled by the words that were waiting" {
  set_time_limit(2m)
  (first, second) = (open_tab("/"), open_tab("/"))
  first.set_storage_full(true)
  first.type("Word", "changes ")
  first.set_storage_full(false)
  theirs = start_portrait(second)
  first.click("Try again")
  expect typed(first, 15).trim() == "CHANGES" and on_shelf(first) == [theirs]
  expect not says_separate(first)
}

// The letters that are on the caret's row, whether or not they're saved.
fn shown_row(tab: BrowserTab) -> Text {
  tab.texts(css(".cell:not(.penciled) .letter .sr-only")).join("")
}

// This fakes a crash, by putting the one area that it can set back as it was before.
// test/killed_browser.mjs kills a real browser.
fn crash_after(tab: BrowserTab, steps: fn()) {
  before = tab.stored_keys(:local).map(name => (name, tab.stored(:local, name)))
  steps()
  for name in tab.stored_keys(:local) { tab.store(:local, name, none, is_heard: false) }
  for (name, text) in before { tab.store(:local, name, text, is_heard: false) }
  tab.reload()
}

test "a word outlasts a browser that's killed" {
  tab = open_sample()
  crash_after(tab, () => tab.type("Word", "web "))
  expect sheet_figures(tab) == ["0 of 2", "46%"]
}

test "whatever is changed, a crash leaves it as a reload would" {
  set_time_limit(2m)
  tab = open_sample()
  tab.type("Word", "web ill ")
  tab.click("Undo")
  buttons =
    each("Undo", "Redo", "Clear row", "Let the machine type it", "New portrait,Start typing")
  var reloaded = ""
  crash_after(tab, () => {
    for button in buttons.split(',') { tab.click(button) }
    tab.reload()
    reloaded = tab.screen()
  })

  expect tab.screen() == reloaded
}

test "Undo goes back 200 changes, and no further" {
  set_time_limit(10m)
  tab = open_tab("/")
  tab.type("Word", "changes ")
  for _ in 0..100 {
    for _ in 0..2 { tab.press("backspace") }
    tab.paste("Word", "changes ")
  }

  for _ in 0..199 { tab.press("ctrl+z") }
  expect typed(tab, 15) == "" and tab.is_enabled("Undo")
  tab.press("ctrl+z")
  expect typed(tab, 15).trim() == "CHANGES" and row_figures(tab)[0] == "97"
  expect tab.is_disabled("Undo")
}

test "Undo and Redo work on words that had no room, and the portrait stays one" {
  set_time_limit(2m)
  tab = open_tab("/")
  tab.type("Word", "changes ")
  tab.set_storage_full(true)
  tab.type("Word", "fussy jut ")
  tab.click("Undo")
  expect row_figures(tab)[0] == "81" and is_warning(tab)
  tab.set_storage_full(false)
  tab.click("Try again")
  expect not is_warning(tab) and not says_separate(tab) and tab.is_enabled("Redo")
  tab.click("Redo")
  tab.reload()
  expect row_figures(tab)[0] == "76" and on_shelf(tab).is_empty()
}

test "a new portrait first saves waiting words, apart from those that another tab typed" {
  set_time_limit(3m)
  first = open_tab("/")
  first.type("Word", "changes ")
  second = open_tab("/")
  second.press("pagedown")
  first.set_storage_full(true)
  first.type("Word", "fussy ")
  first.set_storage_full(false)
  second.type("Word", "shrank ")
  wait(1s)
  expect is_warning(first)

  title = start_portrait(first)
  wait(1s)
  expect says_separate(first) and not is_warning(first)
  for tab in [first, second] {
    expect title_in_hand(tab) == title
    expect on_shelf(tab, parts: "h3, dd")
      == ["The Lodger", "0 of 5", "7%", "The Lodger", "0 of 5", "9%"]
  }

  first.click("Undo")
  expect shown_row(first) == "CHANGESFUSSY" and row_figures(first)[0] == "81"
  expect has_errors(first, 1546, 901)
}
