// A tab that has missed another's save, as a frozen one does, and then acts on what it shows.
import test_tabs { BrowserTab, css, wait }
import ../helpers {
  copied_rows, key_in_hand, on_shelf, open_sample, save_elsewhere, shown_tone, start_portrait,
  stored_text, swap_elsewhere, typed, write_message,
}
import ../views/composer { forecast, places, refusal }
import ../views/sketchpad { draw_across, inked_rows, open_pad }

with test_tabs

// Another tab types OWL in row 6 while this one is frozen, so that it isn't told.
fn miss_a_word(tab: BrowserTab) {
  tab.hide()
  save_elsewhere(tab, (edit sheet) => sheet.rows[5].text = "OWL", is_heard: false)
  tab.show()
}

test "a tab that slept through another's typing doesn't erase it with its next word" {
  tab = open_sample()
  tab.type("Word", "web ")
  miss_a_word(tab)
  tab.type("Word", "ill ")
  expect typed(tab, 2) == "  WEB ILL" and typed(tab, 6) == "OWL"
}

test "nothing that changes the sheet erases a word that this tab hasn't heard of" {
  set_time_limit(2m)
  tab = open_sample()
  tab.type("Word", "web ill ")
  tab.click("Undo")
  for _ in 0..2 { tab.click("Left") }
  miss_a_word(tab)
  match each("Undo", "Redo", "Backspace", "Clear row", "Let the machine type it", "offer", "new") {
    "offer" => tab.press_in("Word", "enter")
    "new" => for button in ["New portrait", "Start typing", "Undo"] { tab.click(button) }
    button => tab.click(button)
  }

  expect typed(tab, 6) == "OWL"
}

test "what a frozen tab does to the portrait that it shows never lands on another" {
  set_time_limit(2m)
  tab = open_sample()
  tab.type("Word", "web ill ")
  tab.click("Left")
  swap = swap_elsewhere(tab, is_heard: false)
  way = each("owl ", " owl ", "offer", "Backspace", "Clear row", "Let the machine type it", "Undo")
  match way {
    "owl " => tab.type("Word", "owl ")
    " owl " => tab.paste("Word", " owl ")
    "offer" => {
      tab.type("Word", "ow")
      tab.press("enter")
    }
    button => tab.click(button)
  }

  expect swap.are_both_unchanged(tab)
  expect way == "Undo" or tab.has_text(css("#complaint"), "Another tab has changed portraits")
}

test "a frozen tab's Undo doesn't erase a word that another tab left on the shelf" {
  tab = open_sample()
  tab.type("Word", "web ")
  name = key_in_hand(tab)
  start_portrait(tab)
  theirs = save_elsewhere(
    tab,
    (edit sheet) => sheet.rows[1].text = "  WEB ILL",
    is_heard: false,
    name: name,
  )
  tab.click("Undo")
  expect tab.stored(:unsent, name) == theirs and on_shelf(tab, parts: "dd") == ["1 of 2", "51%"]
}

test "a frozen tab's press starts from the newest tone, and says so if that's the end" {
  set_time_limit(2m)
  tab = open_sample()
  tab.type("Word", "web ")
  theirs = each(1, 2)
  save_elsewhere(tab, (edit sheet) => sheet.tone = theirs, is_heard: false)
  tab.click("Darker")
  expect shown_tone(tab) == "Tone +2" and tab.is_enabled("Undo") == (theirs == 1)
  expect tab.screen().contains("the picture can’t go any darker") == (theirs == 2)
}

test "a frozen tab's press never lands on another portrait" {
  tab = open_sample()
  tab.type("Word", "web ")
  swap = swap_elsewhere(tab, is_heard: false)
  tab.click("Darker")
  expect swap.are_both_unchanged(tab)
  expect tab.screen().contains("Another tab has changed portraits")
}

test "a message is placed for the new tone if another tab changes it under the dialog" {
  set_time_limit(2m)
  tab = open_sample()
  tab.type("Word", "web ")
  write_message(tab, "mee")
  is_heard = each(true, false)
  save_elsewhere(tab, (edit sheet) => sheet.tone = 1, is_heard: is_heard)
  wait(50ms)
  if not is_heard { tab.click("Confirm") }
  expect tab.texts(css(".forecast dd")) == ["4", "5", "0"]
  tab.click("Confirm")
  expect copied_rows(tab)[..2] == ["MEE", "  WEB"] and shown_tone(tab) == "Tone +1"
}

test "a message isn't put on a portrait that another tab has swapped in meanwhile" {
  set_time_limit(2m)
  tab = open_sample()
  tab.type("Word", "i ")
  write_message(tab, "lil")
  swap = swap_elsewhere(tab, is_heard: each(true, false))
  tab.click("Confirm")
  expect refusal(tab).starts_with("Another tab has changed") and tab.value("Your words") == "lil"
  expect swap.are_both_unchanged(tab)
  tab.click("Confirm")
  expect places(tab) == ["LIL 2 7"] and stored_text(tab, swap.ours) == swap.text
}

test "a message doesn't replace a word that this tab hadn't heard of, until it has said so" {
  set_time_limit(2m)
  tab = open_sample()
  tab.type("Word", "web ")
  write_message(tab, "lil")
  save_elsewhere(tab, (edit sheet) => sheet.rows[1].text = "  WEB ILL", is_heard: false)
  expect forecast(tab)[2] == "0"
  tab.click("Confirm")
  expect forecast(tab)[2] == "1" and typed(tab, 2) == "  WEB ILL"
  tab.click("Confirm")
  expect copied_rows(tab)[1] == "  WEB LIL"
}

test "a stroke doesn't erase one that this tab hasn't heard of" {
  tab = open_pad()
  draw_across(tab, 5, 5, 14)
  theirs = tab.stored(:unsent, "sketch")
  tab.click("Wipe")
  tab.store(:unsent, "sketch", theirs, is_heard: false)
  draw_across(tab, 20, 5, 14)
  expect inked_rows(tab) == [5, 20]
}
