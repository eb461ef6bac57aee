import test_tabs { BrowserTab, css, open_tab, wait }
import ../helpers {
  copied_rows, has_errors, key_in_hand, on_shelf, open_from_shelf, open_on_touch_screen,
  open_sample, row_figures, saved_sheet, set_message, sheet_figures, stage, start_portrait,
  stored_text, title_in_hand, typed, write_message,
}

with test_tabs

// The machine's error without the message and with it, and the words that it would replace.
pub fn forecast(tab: BrowserTab) -> List<Text> { tab.texts(css(".forecast dd")) }

pub fn refusal(tab: BrowserTab) -> Text { tab.texts(css("#message-refusal")).join("") }

// Each message word that's saved, with its row and column.
pub fn places(tab: BrowserTab) -> List<Text> {
  var found = List<Text>()
  for number, row in saved_sheet(tab).rows {
    var column = 1
    for word in (row.fixed else "").split(' ') {
      if not word.is_empty() { found.push("{word} {number + 1} {column}") }
      column += word.size + 1
    }
  }

  found
}

fn go_to(tab: BrowserTab, row: Int, column: Int = 1) {
  while not tab.is_visible("Row {row}") {
    shown = tab.texts(css(".row-number h2"))[0][4..].to_int() else panic("no row is shown")
    tab.press_in("Word", if shown < row { "pagedown" } else { "pageup" })
  }

  for _ in 0..30 {
    if tab.count(css(".cell.caret:first-child")) == 0 { tab.press_in("Word", "left") }
  }

  for _ in 1..column { tab.press_in("Word", "right") }
}

pub fn expect_birthday(tab: BrowserTab) {
  rows = copied_rows(tab)
  expect rows[1][15..].starts_with("HAPPY") and rows[3][24..].starts_with("BIRTHDAY")
  expect rows[4][10..].starts_with("DAD") and has_errors(tab, 1610, 915)
}

test "a birthday message is worked into The Lodger, and stays with it" {
  set_time_limit(3m)
  tab = open_tab("/")
  write_message(tab, "Happy birthday, Dad!")
  expect forecast(tab) == ["901", "915", "0"]
  tab.click("Confirm")
  expect places(tab) == ["HAPPY 2 16", "BIRTHDAY 4 25", "DAD 5 11"]
  expect_birthday(tab)
  tab.type("Word", "dad ")
  expect tab.is_visible("Row 15") and tab.is_visible("DAD isn’t in the word list.")
  for (row, best) in [(5, "36"), (4, "41"), (2, "18")] {
    while not tab.is_visible("Row {row}") { tab.press_in("Word", "pageup") }
    expect row_figures(tab)[1] == best
  }

  start_portrait(tab)
  tab.click("Message")
  expect tab.value("Your words") == "" and places(tab).is_empty()
  tab.reload()
  open_from_shelf(tab, 1)
  expect_birthday(tab)
  tab.click("Message")
  expect tab.value("Your words") == "HAPPY BIRTHDAY DAD" and forecast(tab) == ["901", "915", "0"]
}

test "the words go where the machine does best, and in a tie the earliest" {
  set_time_limit(2m)
  tab = open_sample()
  for (text, error, expected) in [
    ("mem", "1", "MEM 1 1"),
    ("lil mem", "1", "LIL 2 7, MEM 3 28"),
    ("ill web", "2", "ILL 2 7, WEB 3 28"),
  ] {
    write_message(tab, text)
    expect forecast(tab) == ["1", error, "0"]
    tab.click("Confirm")
    expect places(tab).join(", ") == expected
  }
}

test "a row with only its message words is bare paper" {
  set_time_limit(2m)
  tab = open_sample()
  set_message(tab, "mew mew mew")
  expect places(tab) == ["MEW 1 1", "MEW 2 3", "MEW 3 28"]
  expect row_figures(tab) == ["4", "1", "0%"] and sheet_figures(tab) == ["0 of 1", "0%"]
  expect tab.is_visible("Cover the blue with words: 1 row is yours.")
    and tab.is_disabled("Clear row")
  go_to(tab, 3)
  expect row_figures(tab) == ["1", "1", "–"]
  go_to(tab, 2, column: 7)
  tab.type("Word", "i ")
  expect row_figures(tab) == ["3", "1", "33%"]
  go_to(tab, 2, column: 7)
  tab.type("Word", "ill ")
  expect row_figures(tab) == ["1", "1", "100%"]
  expect tab.is_visible("A perfect likeness. No words could do better.")
}

test "a message replaces words in its way, and only Undo brings them back" {
  set_time_limit(2m)
  tab = open_sample()
  tab.type("Word", "web ill ")
  write_message(tab, "mee")
  expect forecast(tab) == ["1", "1", "1"]
  tab.click("Confirm")
  expect copied_rows(tab)[1] == "  MEE ILL" and row_figures(tab)[0] == "0"
  set_message(tab, "Mee!")
  set_message(tab, " … ")
  expect copied_rows(tab)[1] == "      ILL" and row_figures(tab)[0] == "25"
  tab.click("Undo")
  expect copied_rows(tab)[1] == "  MEE ILL" and places(tab) == ["MEE 2 3"]
  tab.click("Undo")
  expect copied_rows(tab)[1] == "  WEB ILL" and saved_sheet(tab).message is none
  tab.click("Redo")
  expect places(tab) == ["MEE 2 3"]
}

test "a message word stays in a row that's taken over, and leaves it blank when it goes" {
  set_time_limit(2m)
  tab = open_sample()
  set_message(tab, "mum")
  go_to(tab, 1)
  expect places(tab) == ["MUM 1 1"]
    and row_figures(tab) == ["5", "5", "–"]
    and has_errors(tab, 60, 6)
  tab.click("Take over this row")
  expect copied_rows(tab)[0] == "MUM" and row_figures(tab) == ["5", "5", "–"]
  expect sheet_figures(tab)[0] == "0 of 2"
  set_message(tab, "")
  expect copied_rows(tab)[0] == "" and row_figures(tab) == ["26", "0", "0%"]
  expect sheet_figures(tab)[0] == "0 of 3"
}

test "a refusal gives its reason, keeps the text and changes nothing" {
  set_time_limit(3m)
  tab = open_sample()
  before = saved_sheet(tab)
  (word, long_word) = ("abcdefghijklmno ", "A".repeat(31))
  tab.click("Message")
  refused: List<(Text, Text)> = [
    ("Zoë", "“ë” isn’t one of the letters A to Z."),
    ("Happy 40th", "“4” is a digit, and the typewriter has only the letters A to Z."),
    ("a ".repeat(41), "That’s 41 words, and a message can have 40."),
    (long_word, "{long_word} can’t fit. It has 31 letters, and a row has 30."),
    (
      word.repeat(28),
      "That can’t fit. It needs more rows than the sheet has, since words never break.",
    ),
  ]

  for (text, reason) in refused {
    tab.type("Your words", text)
    wait(500ms)
    expect refusal(tab) == reason
      and forecast(tab) == ["1", "–", "–"]
      and tab.is_disabled("Confirm")
    expect tab.value("Your words") == text
  }

  tab.click("Cancel")
  expect saved_sheet(tab) == before and tab.is_disabled("Undo") and has_errors(tab, 55, 1)
  set_message(tab, word.repeat(27))
  expect saved_sheet(tab).rows.all(row => row.fixed?.trim() == "ABCDEFGHIJKLMNO")
}

test "a save whose message is damaged is reported, and kept on the shelf" {
  set_time_limit(2m)
  tab = open_sample()
  set_message(tab, "lil")
  name = key_in_hand(tab)
  text = stored_text(tab, name).replace(`"LIL"`, `"LOL"`)
  tab.store(:unsent, name, text, is_heard: false)
  tab.reload()
  expect title_in_hand(tab) == "The Lodger" and on_shelf(tab) == ["Unreadable save"]
  expect tab.screen().contains("A save couldn’t be opened.") and tab.stored(:unsent, name) == text
}

test "the dialog works from the keyboard, and its keys don't reach the sheet" {
  set_time_limit(2m)
  tab = open_sample()
  tab.type("Word", "web ")
  tab.press_in("Message", "enter")
  expect tab.is_focused("Your words")
  for key in ["ctrl+z", "q", "escape"] { tab.press(key) }
  expect tab.is_focused("Message") and typed(tab, 2) == "  WEB" and places(tab).is_empty()
  for key in ["enter", "l", "i", "l", "enter", "m", "e", "m", "tab", "tab", "enter"] {
    tab.press(key)
  }

  expect places(tab) == ["LIL 2 7", "MEM 3 28"] and tab.is_focused("Word")
}

test "the button and the dialog fit a small phone" {
  set_time_limit(2m)
  width = each(320, 360)
  tab = open_on_touch_screen(width, 740)
  (title, button) = (tab.bounding_box(css("h1")), tab.bounding_box("Message"))
  expect title.x + title.width <= button.x
    and button.y + button.height <= tab.bounding_box("Shelf").y
  tab.tap("Message")
  tab.paste("Your words", "w".repeat(70))
  box = tab.bounding_box(css(".composer"))
  expect box.x >= 0.0
    and box.x + box.width <= F64(width)
    and box.y >= 0.0
    and box.y + box.height <= 740.0
  expect refusal(tab).contains("70 letters")
    and not tab.overflows_horizontally(css("html, .composer"))
  tab.type("Your words", "Dad")
  tab.tap("Confirm")
  expect saved_sheet(tab).message == "DAD"
}

test "forty words go on the largest sheet, in order, and come back after a reload" {
  set_time_limit(3m)
  tab = open_sample()
  tab.click("New portrait")
  tab.type("Size", "grand")
  tab.click("Start typing")
  text =
    each("HAPPY BIRTHDAY TO MY DEAR OLD DAD FROM US ALL ".repeat(4), "{"W".repeat(60)} ".repeat(40))
  tab.click("Message")
  tab.paste("Your words", text)
  wait(500ms)
  promised = copy forecast(tab)[1]
  tab.click("Confirm")
  rows = copied_rows(tab)
  expect rows.join(" ").words().list().join(" ") == text.trim()
  tab.reload()
  expect copied_rows(tab) == rows
  expect (tab.attribute(stage, "aria-label") else "").ends_with("machine’s is {promised}.")
}

test "a long message's figures wait for a pause or for Tab, and so does Confirm" {
  set_time_limit(2m)
  tab = open_sample()
  tab.click("Message")
  tab.type("Your words", "i ".repeat(10))
  expect tab.is_enabled("Confirm")
  tab.press("m")
  expect tab.is_disabled("Confirm") and forecast(tab) == ["1", "–", "–"]
  if each(true, false) { wait(500ms) } else { tab.press("tab") }
  promised = copy forecast(tab)[1]
  tab.click("Confirm")
  expect saved_sheet(tab).message == "I ".repeat(10) + "M"
  expect (tab.attribute(stage, "aria-label") else "").ends_with("machine’s is {promised}.")
}
