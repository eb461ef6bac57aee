import random
import test_tabs { BrowserTab, css }
import ../helpers {
  open_on_touch_screen, open_sample, row_figures, sheet_figures, stage, stage_color, typed,
}

with test_tabs

test "words are scored against the machine as they're typed" {
  tab = open_sample()
  expect tab.is_visible("Row 2") and row_figures(tab) == ["28", "0", "0%"]
  expect tab.is_visible("Cover the blue with words: 2 rows are yours.")

  // W, E and T are 9, 8 and 2, so T is off by 6. The three bare 1s make 9, and 19 of 28 is 67%.
  tab.type("Word", "wet ")
  expect row_figures(tab) == ["9", "0", "67%"] and tab.value("Word") == ""

  // Both rows could gain 28 + 26, and 19 of that is 35%.
  expect sheet_figures(tab) == ["0 of 2", "35%"]
  expect tab.is_visible("You’ve begun 1 of your 2 rows.")

  tab.press("home")
  tab.paste("Word", "Web, ill ")
  expect typed(tab, 2) == "  WEB ILL" and row_figures(tab) == ["0", "0", "100%"]
  expect sheet_figures(tab) == ["1 of 2", "51%"]
}

test "matching every row steps back to admire it" {
  tab = open_sample()
  tab.set_reduced_motion(true)
  tab.type("Word", "web ill ")
  tab.press("enter")
  expect tab.is_visible("Row 3") and tab.value("Distance") == "0"
  tab.type("Word", "mew ")
  expect row_figures(tab) == ["1", "1", "100%"] and sheet_figures(tab) == ["2 of 2", "100%"]
  expect tab.is_visible("A perfect likeness. No words could do better.")
  expect tab.value("Distance") == "100"
}

test "what isn't a word is refused, and stays in the field to be mended" {
  tab = open_sample()
  tab.type("Word", "webb ")
  expect tab.is_visible("WEBB isn’t in the word list.") and row_figures(tab)[0] == "28"
  tab.press("backspace")
  expect tab.value("Word") == "WEB" and tab.texts(css("#complaint")).join("") == ""
  tab.press("space")
  expect typed(tab, 2) == "  WEB"
}

test "a paste stops at the first word that's refused, and keeps those before it" {
  tab = open_sample()
  tab.paste("Word", "web mmm ill ")
  expect typed(tab, 2) == "  WEB" and tab.value("Word") == "MMM"
}

test "a pasted tab ends a word" {
  tab = open_sample()
  tab.paste("Word", "web\till ")
  expect typed(tab, 2) == "  WEB ILL" and row_figures(tab) == ["0", "0", "100%"]
}

test "a paste that's stopped says how many more words weren't typed" {
  tab = open_sample()
  tab.paste("Word", "web qx ill mew")
  expect typed(tab, 2) == "  WEB" and tab.value("Word") == "QX"
  expect tab.is_visible("QX isn’t in the word list. 2 more words weren’t typed.")
}

test "each word of any paste is on the sheet, in the field or counted in the message" {
  set_time_limit(2m)
  var rng = random.new(4)
  tab = open_sample()
  tab.click("Next row")
  for row in 4..=27 {
    words = List.filled_by(1 + rng.below(4), _ => ["owl", "we'll", "I", "qx"][rng.below(4)])
    gaps = [" ", "\t", "\n", ",\t", " - "]
    text = words.map(word => word + gaps[rng.below(gaps.size)]).join("")
    tab.press_in("Word", "pagedown")
    tab.paste("Word", text)

    refused_at = words.find("qx")
    expect typed(tab, row).bytes.words().list().map(word => word.utf8_lossy())
      == words[..(refused_at else words.size)].map(word => word.replace("'", "").upper_ascii())
    expect tab.value("Word") == if refused_at is none { "" } else { "QX" }
    message = match refused_at.map(at => words.size - at - 1) {
      none => ""
      some(0) => "QX isn’t in the word list."
      some(1) => "QX isn’t in the word list. 1 more word wasn’t typed."
      some(more) => "QX isn’t in the word list. {more} more words weren’t typed."
    }

    expect tab.texts(css("#complaint")).join("") == message
  }
}

test "what follows the last space of a paste stays in the field" {
  tab = open_sample()
  tab.paste("Word", "web  ill")
  expect typed(tab, 2) == "  WEB" and tab.value("Word") == "ILL"
  tab.press("space")
  expect typed(tab, 2) == "  WEB  ILL"
}

test "a word doesn't break across rows" {
  tab = open_sample()
  tab.click("Next row")
  tab.type("Word", "member ")
  expect tab.is_visible("MEMBER doesn’t fit, and words never break across rows.")
  expect typed(tab, 3) == "" and typed(tab, 4) == ""
}

test "spaces and arrows move the caret, and Backspace and Delete erase whole words" {
  tab = open_sample()
  tab.type("Word", "  7owl ")
  tab.press("right")
  tab.type("Word", "cat ")
  expect typed(tab, 2) == "    OWL  CAT"
  tab.press("backspace")
  tab.press("backspace")
  expect typed(tab, 2) == "    OWL"
  for _ in 0..4 { tab.press("left") }
  tab.press("delete")
  expect typed(tab, 2) == ""
}

test "half a word is dropped when the caret leaves its row" {
  tab = open_sample()
  tab.type("Word", "we")
  tab.click("Row below")
  expect tab.value("Word") == "" and typed(tab, 2) == "" and typed(tab, 3) == ""
}

test "the machine's rows don't count, and have to be taken over" {
  tab = open_sample()
  tab.click("Let the machine type it")
  expect row_figures(tab) == ["0", "0", "–"] and sheet_figures(tab) == ["0 of 1", "0%"]
  tab.type("Word", "owl ")
  expect tab.is_visible("The machine typed this row. Take it over to change it.")
  tab.click("Take over this row")
  expect row_figures(tab) == ["28", "0", "0%"] and sheet_figures(tab) == ["0 of 2", "0%"]
}

test "a click on the sheet puts the caret there, and the word is painted there" {
  tab = open_sample()

  // A miniature's cells are 20 by 26.7, from (100, 40). This is in row 10 and column 6.
  zoom = tab.bounding_box(stage).width / 800.0
  tab.point_at(stage, 210.0 * zoom, 293.0 * zoom)
  tab.pointer_down()
  tab.pointer_up()
  expect tab.is_visible("Row 10") and tab.is_focused("Word")
  expect stage_color(tab, 224.0, 293.0).r > 200
  tab.type("Word", "am ")
  expect typed(tab, 10) == "     AM"

  // This is on the M's left leg.
  expect stage_color(tab, 224.0, 293.0).r < 40
}

test "Undo and Redo go by words, and skip moves of the caret" {
  tab = open_sample()
  tab.press("right")
  tab.press("left")
  expect tab.is_disabled("Undo")
  tab.type("Word", "web ill ")
  tab.click("Clear row")
  tab.click("Undo")
  expect typed(tab, 2) == "  WEB ILL"
  tab.press_in("Word", "ctrl+z")
  expect typed(tab, 2) == "  WEB"
  tab.click("Redo")
  expect typed(tab, 2) == "  WEB ILL"
}

test "the sheet outlasts a reload" {
  tab = open_sample()
  tab.type("Word", "wet ")
  tab.reload()
  expect row_figures(tab) == ["9", "0", "67%"]
  tab.type("Word", "web ")
  expect typed(tab, 2) == "  WEB"
}

test "a save that can't be read gives the first sitter" {
  tab = open_sample()
  tab.store(:local, "sheet", "nonsense")
  tab.reload()
  expect tab.is_visible("The Lodger") and sheet_figures(tab) == ["0 of 5", "0%"]
}

test "the keys go back to the field after a click on a button, and after a new portrait" {
  tab = open_sample()
  tab.click("Next row")
  expect tab.is_focused("Word")
  tab.click("New portrait")
  tab.click("Start typing")
  expect tab.is_focused("Word")
}

// The carriage is as wide as the inside of the card.
fn expect_figures_inside(tab: BrowserTab) {
  inside = tab.bounding_box(css(".carriage"))
  for figure in tab.bounding_boxes(css(".desk .figures :is(dt, dd)")) {
    expect figure.x + figure.width <= inside.x + inside.width + 0.5
  }
}

test "on a narrow touch screen, the row's figures stay inside their card" {
  set_time_limit(2m)
  tab = open_on_touch_screen(each(320, 360, 390), 740)
  expect row_figures(tab) == ["131", "26", "0%"]
  expect_figures_inside(tab)
  tab.paste("Word", " bananas costly jut cuff jut changes ")
  expect row_figures(tab) == ["26", "26", "100%"]
  expect_figures_inside(tab)
}
