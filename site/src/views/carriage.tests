import test_tabs { BrowserTab, css, wait }
import ../helpers { copied_rows, open_sample, row_figures, set_message, typed }

with test_tabs

fn first_ten(tab: BrowserTab, part: Str) -> Text { tab.texts(css(".cell {part}"))[..10].join(" ") }

test "the carriage shows each cell's shade, and how much too dark or light its letter is" {
  tab = open_sample()
  tab.type("Word", " mat i ")
  expect first_ten(tab, ".shade") == "0 0 9 8 8 0 1 1 1 0"
  expect first_ten(tab, ".excess") == "· · −9 +1 −2 +2 −1 · −1 ·"
  expect row_figures(tab)[0] == "16"
}

test "the marked offer is penciled in, but isn't scored" {
  tab = open_sample()
  tab.click("Next row")
  expect tab.texts(css(".penciled .sr-only")) == ["M", "E", "W"] and row_figures(tab)[0] == "27"
}

test "an offer doesn't hide a word that's been typed" {
  tab = open_sample()
  tab.type("Word", "wet ")
  tab.press("home")
  expect tab.count(css(".penciled")) == 0 and tab.count(css("[role=option]")) > 0
}

test "a click on a cell moves the caret there" {
  tab = open_sample()
  tab.click(css(".cell:nth-child(7)"))
  tab.type("Word", "ill ")
  expect typed(tab, 2) == "      ILL"
}

test "the carriage slides to keep the caret in view" {
  tab = open_sample()
  tab.set_reduced_motion(true)
  tab.resize(390, 800)
  tab.click("Next row")
  wait(1s)
  (window, caret) = (tab.bounding_box(css(".window")), tab.bounding_box(css(".caret")))
  expect window.x <= caret.x and caret.x + 3.0 * caret.width <= window.x + window.width
}

test "the key lists the letters by darkness" {
  tab = open_sample()
  expect tab.texts(css("dt.shade")).join("") == "0123456789"
  expect tab.texts(css("dt.shade + dd")).join(" ") == "space IL JTY CFU SVXZ KOP AHN DGR BEQ MW"
}

test "a hint underlines the machine's words, in that row only" {
  tab = open_sample()
  tab.click("Hint")
  expect tab.texts(css(".hinted .shade")).join("") == "988111"
  tab.click("Next row")
  expect tab.count(css(".hinted")) == 0
}

// Leaves the caret on row 2, which is where the sample's starts.
pub fn start_new_portrait(tab: BrowserTab) {
  tab.click("New portrait")
  tab.click("Start typing")
  while tab.is_enabled("Row above") { tab.click("Row above") }
  tab.click("Row below")
}

test "undoing a new portrait doesn't give away the old one's row" {
  tab = open_sample()
  start_new_portrait(tab)
  tab.click("Hint")
  tab.click("Undo")
  expect tab.is_visible("Sample") and tab.count(css(".hinted")) == 0
}

test "however the player changes portraits, the hint is off" {
  set_time_limit(2m)
  tab = open_sample()
  start_new_portrait(tab)
  way = each("Undo", "Redo", "new")
  if way != "Undo" { tab.click("Undo") }
  tab.click("Hint")
  expect tab.attribute("Hint", "aria-pressed") == "true"
  if way == "new" { start_new_portrait(tab) } else { tab.click(way) }
  expect tab.is_visible("Row 2") and tab.attribute("Hint", "aria-pressed") == "false"
}

test "a hint doesn't follow Undo to another portrait of the same sitter" {
  tab = open_sample()
  for _ in 0..2 { start_new_portrait(tab) }
  tab.click("Hint")
  tab.click("Undo")
  expect tab.is_visible("Row 2") and tab.attribute("Hint", "aria-pressed") == "false"
}

test "the hint follows the benchmark around the message" {
  tab = open_sample()
  set_message(tab, "mew mew mew")
  tab.click("Hint")
  expect tab.count(css(".hinted")) == 6
  set_message(tab, "mew mewiii mew")
  expect copied_rows(tab)[1] == "  MEWIII" and tab.count(css(".hinted")) == 6
  expect tab.count(css(".hinted:nth-child(6)")) == 1 and tab.count(css(".hinted:nth-child(9)")) == 0
}

test "the carriage marks the message's letters, and no others" {
  tab = open_sample()
  set_message(tab, "lil")
  tab.type("Word", "web ")
  expect tab.texts(css(".cell.fixed .sr-only")) == ["L", "I", "L"]
}
