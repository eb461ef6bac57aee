// Tabs that take turns, and hear of each other's saves.
import test_tabs { open_tab, wait }
import ../helpers {
  has_errors, on_shelf, open_from_shelf, open_sample, row_figures, set_message, show_shelf,
  shown_tone, start_portrait, title_in_hand, typed,
}
import ../views/carriage { start_new_portrait }
import ../views/composer { expect_birthday, forecast }
import ../views/shelf { titles }
import ../views/sketchpad { draw_across, go_to_pad, inked_rows, open_pad }

with test_tabs

test "the sheet follows another tab, whose word can't be undone from here" {
  tab = open_sample()
  tab.type("Word", "web ")
  other = open_tab("/")
  other.type("Word", "    ill ")
  wait(100ms)
  expect row_figures(tab) == ["0", "0", "100%"] and tab.is_disabled("Undo")
}

test "every tab shares the shelf" {
  set_time_limit(2m)
  (first, second) = (open_sample(), open_tab("/"))
  b = start_portrait(first)
  wait(100ms)
  expect titles(second) == [b, "Sample"]
  c = start_portrait(second, sitter: 1)
  wait(100ms)
  expect titles(first) == [c, b, "Sample"] and titles(second) == [c, b, "Sample"]
}

test "a portrait that another tab opens while the question is up isn't removed" {
  set_time_limit(2m)
  (first, second) = (open_sample(), open_tab("/"))
  other_title = start_portrait(first)
  show_shelf(first)
  first.click("Remove Sample")
  open_from_shelf(second, 1)
  first.click("Remove for good")
  expect first.is_visible("Another tab has opened Sample, so it wasn’t removed.")
  first.reload()
  expect titles(first) == ["Sample", other_title]
}

test "a new tab has the tone of a portrait that has come back from the shelf" {
  set_time_limit(3m)
  tab = open_tab("/")
  for _ in 0..2 { tab.click("Darker") }
  start_portrait(tab)
  open_from_shelf(tab, 1)
  other = open_tab("/")
  expect title_in_hand(other) == "The Lodger" and shown_tone(other) == "Tone +2"
  expect has_errors(other, 2234, 1266)
}

test "a portrait that one tab takes from the shelf has its message in the other" {
  set_time_limit(3m)
  tab = open_tab("/")
  set_message(tab, "Happy birthday, Dad!")
  start_portrait(tab)
  other = open_tab("/")
  open_from_shelf(tab, 1)
  wait(100ms)
  expect_birthday(other)
  other.click("Message")
  expect other.value("Your words") == "HAPPY BIRTHDAY DAD"
  expect forecast(other) == ["901", "915", "0"]
}

test "a portrait that another tab starts arrives with its hint off" {
  set_time_limit(2m)
  tab = open_sample()
  start_new_portrait(tab)
  tab.click("Undo")
  tab.click("Hint")
  expect tab.attribute("Hint", "aria-pressed") == "true"
  start_new_portrait(open_tab("/"))
  expect tab.is_visible("Row 2") and tab.attribute("Hint", "aria-pressed") == "false"
}

test "two tabs draw on one sketch, and neither can undo the other's strokes" {
  set_time_limit(2m)
  (tab, other) = (open_pad(), open_tab("/"))
  go_to_pad(other)
  draw_across(tab, 5, 5, 14)
  draw_across(other, 12, 5, 14)
  expect inked_rows(tab) == [5, 12] and tab.is_disabled("Undo stroke")
}

test "an old save that a crash brings back isn't doubled, but a later one is shelved" {
  set_time_limit(2m)
  tab = open_sample()
  text = tab.stored(:local, "sheet") else panic("the sample isn't stored")
  tab.type("Word", "web ")
  tab.store(:local, "sheet", text)
  expect on_shelf(tab).is_empty() and row_figures(tab)[0] == "3"

  // A tab that still has the earlier version open goes on saving.
  tab.store(:local, "sheet", text.replace("Sample", "Later"))
  tab.type("Word", "ill ")
  tab.reload()
  expect on_shelf(tab) == ["Later"] and typed(tab, 2) == "  WEB ILL"
}
