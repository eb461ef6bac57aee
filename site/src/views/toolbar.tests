import test_tabs { BrowserTab, becomes_true, css, open_tab, role }
import ../helpers { open_rows, open_sample, row_figures, sample_row, saved_sheet, typed }

with test_tabs

test "the words are copied as they're laid out" {
  tab = open_sample()
  tab.type("Word", "web ill ")
  tab.click("Copy the words")
  expect tab.copied() == "MEW\n  WEB ILL" + "\n".repeat(25)
}

test "the picture is downloaded as a PNG" {
  tab = open_sample()
  tab.click("Download the picture")
  expect becomes_true(10s, () => tab.downloads().size == 1)
  file = tab.downloads()[0]
  expect file.name == "sample.png" and file.body[1..4] == "PNG".bytes
  expect file.body.be32(16) == 1840 and file.body.be32(20) == 1920
}

// The page's own photo reader is a way to look at the downloaded picture. This gives its shades.
fn read_download(tab: BrowserTab) -> List<Text> {
  tab.click("Download the picture")
  expect becomes_true(10s, () => tab.downloads().size == 1)

  tab.click("New portrait")
  tab.click("A photo")
  tab.add_file("sample.png", "image/png", tab.downloads()[0].body)
  tab.drop_files(css(".drop-zone"), ["sample.png"])
  expect becomes_true(5s, () => tab.is_enabled("Start typing"))
  tab.click("Start typing")
  saved_sheet(tab).rows.map(row => row.shades)
}

test "the downloaded picture has the words, and none of the guide" {
  rows = read_download(open_sample())
  expect rows[1][1..4].bytes.all(shade => shade >= '4')
  expect rows[3..].all(row => row == "0".repeat(40))
}

test "in the downloaded picture, the message has a lighter ink, and the other words don't" {
  set_time_limit(2m)
  var rows = List.filled(27, sample_row("", text: "MEW MEW MEW MEW MEW MEW MEW"))
  rows[13] = sample_row("00000000989", text: "        MEW")
  (typed, fixed) = (open_rows(rows, browser: "typed"), open_rows(rows, browser: "fixed"))
  helpers.set_message(fixed, "mew")
  (black, violet) = (read_download(typed), read_download(fixed))
  expect black[..16] == violet[..16] and black[20..] == violet[20..]
  expect violet[17..19].sum(row => row.bytes.sum(digit => Int(digit)))
    < black[17..19].sum(row => row.bytes.sum(digit => Int(digit)))
}

fn open_with_five_words() -> BrowserTab {
  tab = open_tab("/")
  for _ in 0..5 { tab.press("enter") }
  expect row_15(tab) == ("CHANGES FUSSY JUT FITFULLY IT", "59")
  tab
}

// Its words and its error.
fn row_15(tab: BrowserTab) -> (Text, Text) { (typed(tab, 15).trim(), row_figures(tab)[0]) }

test "after a click on Undo or Up close, Enter and Backspace go on playing" {
  set_time_limit(2m)
  tab = open_with_five_words()
  tab.click("Undo")
  expect row_15(tab) == ("CHANGES FUSSY JUT FITFULLY", "62")
  tab.press("enter")
  expect row_15(tab) == ("CHANGES FUSSY JUT FITFULLY IT", "59")
  tab.click("Up close")
  for _ in 0..2 { tab.press("backspace") }
  expect row_15(tab) == ("CHANGES FUSSY JUT FITFULLY", "62")
}

test "Undo keeps the focus when it's pressed from the keyboard" {
  set_time_limit(2m)
  tab = open_with_five_words()
  undo = role(:button, "Undo")
  for _ in 0..20 {
    if not tab.is_focused(undo) { tab.press("shift+tab") }
  }

  for _ in 0..2 { tab.press("enter") }
  expect row_15(tab) == ("CHANGES FUSSY JUT", "76") and tab.is_focused(undo)
}

test "the Undo button drops the letters and undoes a word, and Redo brings back only the word" {
  tab = open_tab("/")
  tab.type("Word", "changes fussy ju")
  tab.click("Undo")
  expect tab.value("Word") == "" and row_15(tab) == ("CHANGES", "97")
  tab.press("ctrl+shift+z")
  expect tab.value("Word") == "" and row_15(tab) == ("CHANGES FUSSY", "81")
}
