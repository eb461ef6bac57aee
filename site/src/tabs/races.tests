// Two tabs that change something at nearly the same time. While the news is busy, a change is shown
// but isn't yet saved.
import test_tabs { css, open_tab, wait }
import ../helpers {
  key_in_hand, on_shelf, open_sample, row_figures, save_elsewhere, saved_sheet, shown_tone,
  start_portrait, stored_text, swap_elsewhere, their_key, title_in_hand, typed,
}
import ../state/news { News, SlowNews, says_refused }

with test_tabs, News = SlowNews {}

test "a word is refused if another tab saves one in the same row first" {
  set_time_limit(2m)
  tab = open_sample()
  tab.type("Word", "web ")
  News.is_busy = true
  tab.type("Word", "ill ")
  save_elsewhere(tab, (edit sheet) => sheet.rows[1].text = "  WEB LIT", is_heard: each(true, false))
  News.is_busy = false
  wait(1s)
  expect typed(tab, 2) == "  WEB LIT" and row_figures(tab)[0] == "1" and says_refused(tab)
}

test "a word and a tone are both kept if another tab saves the one while the other is due" {
  set_time_limit(2m)
  tab = open_sample()
  tab.type("Word", "web ")
  (ours, is_heard) = (each("word", "tone"), each(true, false))
  News.is_busy = true
  if ours == "word" { tab.type("Word", "ill ") } else { tab.click("Darker") }
  save_elsewhere(tab, (edit sheet) => {
    sheet.rows[5].text = "OWL"
    if ours == "word" { sheet.tone = 1 } else { sheet.rows[1].text = "  WEB ILL" }
  }, is_heard: is_heard)

  News.is_busy = false
  wait(1s)
  expect typed(tab, 2) == "  WEB ILL" and typed(tab, 6) == "OWL" and saved_sheet(tab).tone == 1
  expect shown_tone(tab) == "Tone +1" and tab.is_visible("Row 2") and not says_refused(tab)
}

test "no key erases a word that another tab saved before this one could show it" {
  set_time_limit(3m)
  tab = open_sample()
  tab.type("Word", "web ")
  (key, is_heard) = (each("enter", "delete", "Clear row"), each(true, false))

  // A busy tab hears of the word, but has the key before it has drawn anything.
  News.is_busy = true
  save_elsewhere(tab, (edit sheet) => sheet.rows[1].text = "  WEB LIT", is_heard: is_heard)
  if key == "Clear row" { tab.click(key) } else { tab.press(key) }
  News.is_busy = false
  wait(1s)
  expect typed(tab, 2) == "  WEB LIT" and tab.has_text(css("#complaint"), "nothing was done")
  tab.press("delete")
  expect typed(tab, 2) == "  WEB"
}

test "a word is refused if another tab changes portraits first" {
  set_time_limit(2m)
  tab = open_sample()
  tab.type("Word", "web ")
  News.is_busy = true
  tab.type("Word", "ill ")
  swap = swap_elsewhere(tab, is_heard: each(true, false))
  News.is_busy = false
  wait(1s)
  expect swap.are_both_unchanged(tab)
  expect key_in_hand(tab) == their_key and says_refused(tab)
}

test "a word that a closing page had no time to save is kept beside another tab's, or refused" {
  set_time_limit(2m)
  tab = open_sample()
  tab.type("Word", "web ")
  News.is_busy = true
  tab.type("Word", "ill ")
  row = each(2, 6)
  save_elsewhere(tab, (edit sheet) => sheet.rows[row - 1].text = "OWL", is_heard: false)
  tab.close()
  News.is_busy = false
  next = open_tab("/")
  expect typed(next, row) == "OWL" and says_refused(next) == (row == 2)
  expect row == 2 or typed(next, 2) == "  WEB ILL"
  next.reload()
  expect not says_refused(next)
}

test "when two tabs start portraits at the same moment, both are kept" {
  set_time_limit(2m)
  tab = open_sample()
  tab.type("Word", "web ")
  (text, order) = (stored_text(tab, key_in_hand(tab)), stored_text(tab, "portraits"))
  ours = start_portrait(tab)

  // The other's order is written last, and doesn't know of ours.
  tab.store(:unsent, their_key, text.replace("Sample", "Theirs"))
  tab.store(:unsent, "portraits", order.replace("[", `["theirs",`))
  expect title_in_hand(tab) == "Theirs" and on_shelf(tab) == [ours, "Sample"]
}
