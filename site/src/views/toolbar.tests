import test_tabs { BrowserTab, becomes_true, css }
import ../helpers { open_rows, open_sample, sample_row, saved_sheet }

with test_tabs

test "the words are copied as they're laid out" {
  tab = open_sample()
  tab.type("Word", "web ill ")
  tab.click("Copy the words")
  expect tab.copied() == "MEW\n  WEB ILL" + "\n".repeat(25)
}

test "the picture is downloaded as a PNG" {
  tab = open_sample()
  tab.click("Download the picture")
  expect becomes_true(10s, () => tab.downloads().size == 1)
  file = tab.downloads()[0]
  expect file.name == "sample.png" and file.body[1..4] == "PNG".bytes
  expect file.body.be32(16) == 1840 and file.body.be32(20) == 1920
}

// The page's own photo reader is a way to look at the downloaded picture. This gives its shades.
fn read_download(tab: BrowserTab) -> List<Text> {
  tab.click("Download the picture")
  expect becomes_true(10s, () => tab.downloads().size == 1)

  tab.click("New portrait")
  tab.click("A photo")
  tab.add_file("sample.png", "image/png", tab.downloads()[0].body)
  tab.drop_files(css(".drop-zone"), ["sample.png"])
  expect becomes_true(5s, () => tab.is_enabled("Start typing"))
  tab.click("Start typing")
  saved_sheet(tab).rows.map(row => row.shades)
}

test "the downloaded picture has the words, and none of the guide" {
  rows = read_download(open_sample())
  expect rows[1][1..4].bytes.all(shade => shade >= '4')
  expect rows[3..].all(row => row == "0".repeat(40))
}

test "in the downloaded picture, the message has a lighter ink, and the other words don't" {
  set_time_limit(2m)
  var rows = List.filled(27, sample_row("", text: "MEW MEW MEW MEW MEW MEW MEW"))
  rows[13] = sample_row("00000000989", text: "        MEW")
  (typed, fixed) = (open_rows(rows, browser: "typed"), open_rows(rows, browser: "fixed"))
  helpers.set_message(fixed, "mew")
  (black, violet) = (read_download(typed), read_download(fixed))
  expect black[..16] == violet[..16] and black[20..] == violet[20..]
  expect violet[17..19].sum(row => row.bytes.sum(digit => Int(digit)))
    < black[17..19].sum(row => row.bytes.sum(digit => Int(digit)))
}
