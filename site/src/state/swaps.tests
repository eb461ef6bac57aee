import test_tabs { css, wait }
import ../helpers {
  key_in_hand, on_shelf, open_from_shelf, open_sample, start_portrait, title_in_hand,
}
import ./news { News, SlowNews }

with test_tabs, News = SlowNews {}

test "a change of portrait waits for the word before it to be saved" {
  set_time_limit(3m)
  tab = open_sample()
  title = start_portrait(tab)
  name = key_in_hand(tab)
  (blank, way) = (tab.stored(:unsent, name), each("Undo", "Open", "New portrait"))
  News.is_busy = true
  tab.press_in("Word", "enter")
  match way {
    "Undo" => for _ in 0..2 { tab.press("ctrl+z") }
    "Open" => open_from_shelf(tab, 1)
    else => start_portrait(tab, sitter: 1)
  }

  expect title_in_hand(tab) == title
  News.is_busy = false
  wait(1s)
  expect title_in_hand(tab) != title and tab.count(css(".toasts button")) == 0
  expect (tab.stored(:unsent, name) == blank) == (way == "Undo")
}

test "closing the dialog calls off a change of portrait that's still waiting" {
  set_time_limit(2m)
  tab = open_sample()
  title = start_portrait(tab)
  News.is_busy = true
  tab.press_in("Word", "enter")
  if each(true, false) { open_from_shelf(tab, 1) } else { start_portrait(tab, sitter: 1) }
  tab.press("escape")
  News.is_busy = false
  wait(1s)
  expect title_in_hand(tab) == title and on_shelf(tab) == ["Sample"]
}
