import test_tabs { BrowserTab, css, open_tab }
import ../helpers { open_sample, row_figures, sheet_figures, typed }

with test_tabs

fn offered(tab: BrowserTab) -> List<Text> { tab.texts(css("[role=option] .sr-only")) }

test "the offers say how far off they are, and a click types one" {
  tab = open_sample()
  tab.click("Next row")

  // Three 9s are left. M and W are exact, E is off by 1 and A by 3.
  expect offered(tab) == ["MEW", "ME", "A"]
  expect tab.texts(css("[role=option] small")) == ["off by 1", "off by 1", "off by 3"]
  tab.click(css("[role=option]:nth-child(2)"))
  expect typed(tab, 3).trim() == "ME" and row_figures(tab) == ["10", "1", "65%"]
}

test "Enter takes the marked offer, which the arrows move, and typing narrows the list" {
  tab = open_sample()
  tab.click("Next row")
  tab.type("Word", "h")
  expect offered(tab) == ["HEM", "HE"]
  tab.press("down")
  tab.press("enter")
  expect typed(tab, 3).trim() == "HE"
}

test "the mark goes back to the best offer when the list changes" {
  tab = open_sample()
  tab.click("Next row")
  tab.press("down")
  expect tab.texts(css("[aria-selected=true] .sr-only")) == ["ME"]

  // ME is still offered after this.
  tab.type("Word", "m")
  expect tab.texts(css("[aria-selected=true] .sr-only")) == ["MEW"]
}

test "Enter keeps a word that's typed in full, though a longer one would fit better" {
  tab = open_sample()
  tab.type("Word", "we")
  tab.press("enter")
  expect typed(tab, 2) == "  WE"
}

test "with nothing to offer, the page says why" {
  tab = open_sample()
  tab.type("Word", "zz")
  expect tab.is_visible("No word that begins with ZZ fits here.")
  tab.press("enter")
  expect tab.is_visible("ZZ isn’t in the word list.")
  tab.press("escape")
  tab.click("Next row")
  tab.click("Left")
  for _ in 0..12 { tab.press_in("Word", "left") }
  expect tab.is_visible("No word beats bare paper here. Enter skips ahead.")
  tab.press("enter")
  expect offered(tab)[0] == "MEW"
}

test "the end of a row says how it went, and what Enter does next" {
  tab = open_sample()
  tab.type("Word", "web ill ")
  expect tab.texts(css(".verdict strong")) == ["No words could do this row better."]
  expect tab.has_text(css(".verdict"), "Enter goes on to the next row.")
  tab.press("enter")

  // HEM is off by 3 + 1, and the machine's MEW by 1.
  tab.type("Word", "hem ")
  expect tab.texts(css(".verdict strong")) == ["The machine’s error is 3 lower."]
  expect tab.has_text(css(".verdict"), "Enter steps back to look.")
}

test "Enter alone gives a likeness of the first sitter, but doesn't match the machine" {
  set_time_limit(2m)
  tab = open_tab("/")
  tab.set_reduced_motion(true)
  for _ in 0..80 {
    if tab.value("Distance") == "0" { tab.press_in("Word", "enter") }
  }

  expect tab.value("Distance") == "100" and sheet_figures(tab)[0] == "2 of 5"
  expect tab.is_visible("Now match the machine on 3 more rows.")
  likeness = sheet_figures(tab)[1]
  expect likeness.size == 3 and likeness > "80%"
}

test "Ctrl+Z in the middle of a word drops just its letters" {
  tab = open_sample()
  tab.type("Word", "web il")
  tab.press("ctrl+z")
  expect tab.value("Word") == "" and typed(tab, 2) == "  WEB" and row_figures(tab)[0] == "3"
  tab.press("ctrl+z")
  expect typed(tab, 2) == "" and row_figures(tab)[0] == "28"
}
