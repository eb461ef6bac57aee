import test_tabs { BrowserTab, css, open_tab }
import ../helpers { copied_rows, open_sample, row_figures, set_message, sheet_figures, typed }

with test_tabs

fn offered(tab: BrowserTab) -> List<Text> { tab.texts(css("[role=option] .sr-only")) }

test "the offers say how far off they are, and a click types one" {
  tab = open_sample()
  tab.click("Next row")

  // Three 9s are left. M and W are exact, E is off by 1 and A by 3.
  expect offered(tab) == ["MEW", "ME", "A"]
  expect tab.texts(css("[role=option] small")) == ["off by 1", "off by 1", "off by 3"]
  tab.click(css("[role=option]:nth-child(2)"))
  expect typed(tab, 3).trim() == "ME" and row_figures(tab) == ["10", "1", "65%"]
}

test "Enter takes the marked offer, which the arrows move, and typing narrows the list" {
  tab = open_sample()
  tab.click("Next row")
  tab.type("Word", "h")
  expect offered(tab) == ["HEM", "HE"]
  tab.press("down")
  tab.press("enter")
  expect typed(tab, 3).trim() == "HE"
}

test "the mark goes back to the best offer when the list changes" {
  tab = open_sample()
  tab.click("Next row")
  tab.press("down")
  expect tab.texts(css("[aria-selected=true] .sr-only")) == ["ME"]

  // ME is still offered after this.
  tab.type("Word", "m")
  expect tab.texts(css("[aria-selected=true] .sr-only")) == ["MEW"]
}

test "Enter keeps a word that's typed in full, though a longer one would fit better" {
  tab = open_sample()
  tab.type("Word", "we")
  tab.press("enter")
  expect typed(tab, 2) == "  WE"
}

test "with nothing to offer, the page says why" {
  tab = open_sample()
  tab.type("Word", "zz")
  expect tab.is_visible("No word that begins with ZZ fits here.")
  tab.press("enter")
  expect tab.is_visible("ZZ isn’t in the word list.")
  tab.press("escape")
  tab.click("Next row")
  tab.click("Left")
  for _ in 0..12 { tab.press_in("Word", "left") }
  expect tab.is_visible("No word beats bare paper here. Enter skips ahead.")
  tab.press("enter")
  expect offered(tab)[0] == "MEW"
}

test "the end of a row says how it went, and what Enter does next" {
  tab = open_sample()
  tab.type("Word", "web ill ")
  expect tab.texts(css(".verdict strong")) == ["No words could do this row better."]
  expect tab.has_text(css(".verdict"), "Enter goes on to the next row.")
  tab.press("enter")

  // HEM is off by 3 + 1, and the machine's MEW by 1.
  tab.type("Word", "hem ")
  expect tab.texts(css(".verdict strong")) == ["The machine’s error is 3 lower."]
  expect tab.has_text(css(".verdict"), "Enter steps back to look.")
}

test "Enter alone gives a likeness of the first sitter, but doesn't match the machine" {
  set_time_limit(2m)
  tab = open_tab("/")
  tab.set_reduced_motion(true)
  for _ in 0..80 {
    if tab.value("Distance") == "0" { tab.press_in("Word", "enter") }
  }

  expect tab.value("Distance") == "100" and sheet_figures(tab)[0] == "2 of 5"
  expect tab.is_visible("Now match the machine on 3 more rows.")
  likeness = sheet_figures(tab)[1]
  expect likeness.size == 3 and likeness > "80%"
}

test "Ctrl+Z in the middle of a word drops just its letters" {
  tab = open_sample()
  tab.type("Word", "web il")
  tab.press("ctrl+z")
  expect tab.value("Word") == "" and typed(tab, 2) == "  WEB" and row_figures(tab)[0] == "3"
  tab.press("ctrl+z")
  expect typed(tab, 2) == "" and row_figures(tab)[0] == "28"
}

test "a message word is fixed, and the player types around it" {
  set_time_limit(2m)
  tab = open_sample()
  set_message(tab, "lil")
  expect copied_rows(tab)[1] == "      LIL" and row_figures(tab) == ["25", "0", "0%"]
  expect offered(tab).map(word => word.size).sorted() == [1, 2, 3]
  tab.type("Word", "webs ")
  expect tab.is_visible("WEBS would run into your message.") and typed(tab, 2) == ""
  tab.type("Word", "web ")
  expect row_figures(tab) == ["0", "0", "100%"]

  // The caret is at column 7, and then at column 10.
  for key in ["delete", "backspace"] {
    tab.press_in("Word", key)
    expect tab.is_visible("That word is part of your message. Use Message to change it.")
    expect copied_rows(tab)[1] == "  WEB LIL"
    for _ in 0..3 { tab.press_in("Word", "right") }
  }

  tab.click("Clear row")
  expect copied_rows(tab)[1] == "      LIL" and row_figures(tab)[0] == "25"
  tab.click("Let the machine type it")
  expect copied_rows(tab)[1] == "  WEB LIL" and row_figures(tab)[0] == "0"
}

test "at a message word nothing is offered or penciled in, and Enter steps past it" {
  tab = open_sample()
  set_message(tab, "mee")
  expect offered(tab).is_empty() and tab.is_visible("Your message is here. Enter steps past it.")
  tab.type("Word", "ow")
  expect tab.count(css(".penciled")) == 0 and tab.count(css(".caret:nth-child(3)")) == 1
  for key in ["escape", "enter", "enter"] { tab.press(key) }
  expect copied_rows(tab)[1] == "  MEE ILL"
}

test "Enter alone gets through a sheet that has a message, with no refusal" {
  set_time_limit(3m)
  rows = List.filled_by(27, row => helpers.sample_row(if row < 3 { "6".repeat(30) } else { "" }))
  tab = helpers.open_rows(rows)
  tab.set_reduced_motion(true)
  set_message(tab, "ha nah anna hannah ah an han naan aha")
  for _ in 0..60 {
    if tab.value("Distance") != "0" { break }
    tab.press_in("Word", "enter")
    expect tab.texts(css("#complaint")).join("") == ""
  }

  expect tab.value("Distance") == "100"
  expect helpers.saved_sheet(tab).rows[..3]
    .all(row => not row.text.is_blank() or row.fixed is not none)
}

test "a pasted no-break space or em space ends a word" {
  tab = open_tab("/")
  tab.paste("Word", "fuss{each("\u{a0}", "\u{2003}")}ill ")
  expect typed(tab, 15).trim() == "FUSS ILL" and row_figures(tab)[0] == "114"
  expect tab.texts(css("#complaint")).join("") == ""
}

test "each kind of white space does what a space does, before, between and after words" {
  set_time_limit(3m)
  tab = open_sample()
  var spaces: List<Text> = ["\r\n"]
  for code in 0..=0x3000 {
    if Char.of(code) is some(character) and character.is_space() { spaces.push("{character}") }
  }

  expect spaces.size == 26
  for space in spaces {
    tab.paste("Word", "{space}we{space}{space}i{space}")
    expect (space, typed(tab, 2), tab.value("Word")) == (space, "   WE  I", "")
    tab.click("Clear row")
  }
}

test "a paste's punctuation is ignored, and ends no word" {
  tab = open_tab("/")
  tab.paste("Word", "we'll web,ill jut ")
  expect typed(tab, 15).trim() == "WELL" and row_figures(tab) == ["126", "26", "4%"]
  expect tab.value("Word") == "WEBILL"
  expect tab.is_visible("WEBILL isn’t in the word list. 1 more word wasn’t typed.")
}

test "Shift+Enter drops the letters, skips the machine's row, and steps back after the last" {
  set_time_limit(2m)
  tab = open_tab("/")
  tab.set_reduced_motion(true)
  for button in ["Row below", "Let the machine type it", "Row above"] { tab.click(button) }
  tab.type("Word", "ch")
  tab.press("shift+enter")
  expect tab.is_visible("Row 17") and tab.value("Word") == ""
  for _ in 0..2 { tab.press("shift+enter") }
  expect tab.is_visible("Row 19") and tab.value("Distance") == "0"
  tab.press("shift+enter")
  expect tab.is_visible("Row 19") and tab.value("Distance") == "100"
}
