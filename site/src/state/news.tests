// The page in a browser that's slow to tell it of other saves, so that a test can act meanwhile.
import test_tabs { BrowserTab, css, open_tab, wait }
import ../helpers {
  key_in_hand, open_from_shelf, open_sample, remove_from_shelf, row_figures, save_elsewhere,
  saved_sheet, set_message, shown_tone, start_portrait, stored_text, swap_elsewhere, their_key,
  title_in_hand, typed,
}

type SlowNews { is_recovering: Bool = false, is_busy: Bool = false }

// To a test, :timed_out means "not yet".
SlowNews is News {
  fn recovery(self) -> News.recovery {
    if @is_recovering { :timed_out } else { :ok }
  }

  fn lull(self) -> News.lull {
    if @is_busy { :timed_out } else { :ok }
  }
}

with test_tabs, News = SlowNews {}

fn says_refused(tab: BrowserTab) -> Bool { tab.screen().contains("Your last change was refused") }

test "a word shows at once, and is saved even if the page is reloaded straight away" {
  tab = open_sample()
  News.is_busy = true
  tab.type("Word", "web ")
  expect row_figures(tab)[0] == "3" and typed(tab, 2) == ""
  for _ in 0..2 { tab.reload() }
  News.is_busy = false
  wait(1s)
  expect row_figures(tab)[0] == "3" and typed(tab, 2) == "  WEB"
}

test "a word is refused if another tab saves one in the same row first" {
  set_time_limit(2m)
  tab = open_sample()
  tab.type("Word", "web ")
  News.is_busy = true
  tab.type("Word", "ill ")
  save_elsewhere(tab, (edit sheet) => sheet.rows[1].text = "  WEB LIT", is_heard: each(true, false))
  News.is_busy = false
  wait(1s)
  expect typed(tab, 2) == "  WEB LIT" and row_figures(tab)[0] == "1" and says_refused(tab)
}

test "a word and a tone are both kept if another tab saves the one while the other is due" {
  set_time_limit(2m)
  tab = open_sample()
  tab.type("Word", "web ")
  (ours, is_heard) = (each("word", "tone"), each(true, false))
  News.is_busy = true
  if ours == "word" { tab.type("Word", "ill ") } else { tab.click("Darker") }
  save_elsewhere(tab, (edit sheet) => {
    sheet.rows[5].text = "OWL"
    if ours == "word" { sheet.tone = 1 } else { sheet.rows[1].text = "  WEB ILL" }
  }, is_heard: is_heard)

  News.is_busy = false
  wait(1s)
  expect typed(tab, 2) == "  WEB ILL" and typed(tab, 6) == "OWL" and saved_sheet(tab).tone == 1
  expect shown_tone(tab) == "Tone +1" and tab.is_visible("Row 2") and not says_refused(tab)
}

test "no key erases a word that another tab saved before this one could show it" {
  set_time_limit(3m)
  tab = open_sample()
  tab.type("Word", "web ")
  (key, is_heard) = (each("enter", "delete", "Clear row"), each(true, false))

  // A busy tab hears of the word, but has the key before it has drawn anything.
  News.is_busy = true
  save_elsewhere(tab, (edit sheet) => sheet.rows[1].text = "  WEB LIT", is_heard: is_heard)
  if key == "Clear row" { tab.click(key) } else { tab.press(key) }
  News.is_busy = false
  wait(1s)
  expect typed(tab, 2) == "  WEB LIT" and tab.has_text(css("#complaint"), "nothing was done")
  tab.press("delete")
  expect typed(tab, 2) == "  WEB"
}

test "a word is refused if another tab changes portraits first" {
  set_time_limit(2m)
  tab = open_sample()
  tab.type("Word", "web ")
  News.is_busy = true
  tab.type("Word", "ill ")
  swap = swap_elsewhere(tab, is_heard: each(true, false))
  News.is_busy = false
  wait(1s)
  expect swap.are_both_unchanged(tab)
  expect key_in_hand(tab) == their_key and says_refused(tab)
}

test "a word that a closing page had no time to save is kept beside another tab's, or refused" {
  set_time_limit(2m)
  tab = open_sample()
  tab.type("Word", "web ")
  News.is_busy = true
  tab.type("Word", "ill ")
  row = each(2, 6)
  save_elsewhere(tab, (edit sheet) => sheet.rows[row - 1].text = "OWL", is_heard: false)
  tab.close()
  News.is_busy = false
  next = open_tab("/")
  expect typed(next, row) == "OWL" and says_refused(next) == (row == 2)
  expect row == 2 or typed(next, 2) == "  WEB ILL"
  next.reload()
  expect not says_refused(next)
}

test "a change of portrait waits for the word before it to be saved" {
  set_time_limit(3m)
  tab = open_sample()
  title = start_portrait(tab)
  name = key_in_hand(tab)
  (blank, way) = (tab.stored(:unsent, name), each("Undo", "Open", "New portrait"))
  News.is_busy = true
  tab.press_in("Word", "enter")
  match way {
    "Undo" => for _ in 0..2 { tab.press("ctrl+z") }
    "Open" => open_from_shelf(tab, 1)
    else => start_portrait(tab, sitter: 1)
  }

  expect title_in_hand(tab) == title
  News.is_busy = false
  wait(1s)
  expect title_in_hand(tab) != title and tab.count(css(".toasts button")) == 0
  expect (tab.stored(:unsent, name) == blank) == (way == "Undo")
}

fn all_stored(tab: BrowserTab) -> List<(Text, Text?)> {
  tab.stored_keys(:unsent).map(name => (name, tab.stored(:unsent, name)))
}

fn make_early_change(tab: BrowserTab, way: Str) {
  match way {
    "word" => tab.type("Word", "    ill ")
    "message" => set_message(tab, "lil")
    "Open" => open_from_shelf(tab, 1)
    "Remove" => remove_from_shelf(tab, 1)
    "New portrait" => {
      tab.click(way)
      if tab.count("Start typing") == 0 { return }
      for button in ["Your sketch", "Wipe", "A sitter", "Start typing"] { tab.click(button) }
    }
    button => tab.click(button)
  }
}

test "no change is saved until what a crash took is back, and none then erases that" {
  set_time_limit(5m)
  tab = open_sample()
  tab.type("Word", "web ")
  start_portrait(tab)
  tab.click("Undo")
  name = key_in_hand(tab)
  before = all_stored(tab)
  News.is_recovering = true
  tab.reload()
  way = each("word", "Darker", "Clear row", "message", "Open", "Remove", "New portrait")
  make_early_change(tab, way)
  wait(30s)
  expect all_stored(tab) == before

  save_elsewhere(tab, (edit sheet) => sheet.rows[5].text = "OWL")
  News.is_recovering = false
  wait(1s)
  text = stored_text(tab, name)
  expect text.contains("OWL") and not says_refused(tab)
  expect match way {
    "word" => text.contains("WEB ILL")
    "Darker" => text.contains(`"tone":1`)
    "Clear row" => not text.contains("WEB")
    "message" => text.contains("LIL")
    "Open" => key_in_hand(tab) != name
    "Remove" => all_stored(tab).size == before.size - 1
    else => tab.is_visible("Start typing")
  }
}

test "an early word is refused if the crash took words from its row, even after a reload" {
  set_time_limit(2m)
  tab = open_sample()
  tab.type("Word", "web ")
  News.is_recovering = true
  for _ in 0..2 {
    tab.reload()
    tab.type("Word", "    ill ")
    expect typed(tab, 2) == "  WEB"
  }

  save_elsewhere(tab, (edit sheet) => sheet.rows[1].text = "  WEB LIT")
  News.is_recovering = false
  wait(1s)
  expect typed(tab, 2) == "  WEB LIT" and says_refused(tab)
}
