import test_tabs { becomes_true, css }
import ../helpers { open_sample, saved_sheet }

with test_tabs

test "the words are copied as they're laid out" {
  tab = open_sample()
  tab.type("Word", "web ill ")
  tab.click("Copy the words")
  expect tab.copied() == "MEW\n  WEB ILL" + "\n".repeat(25)
}

test "the picture is downloaded as a PNG" {
  tab = open_sample()
  tab.click("Download the picture")
  expect becomes_true(10s, () => tab.downloads().size == 1)
  file = tab.downloads()[0]
  expect file.name == "sample.png" and file.body[1..4] == "PNG".bytes
  expect file.body.be32(16) == 1840 and file.body.be32(20) == 1920
}

test "the downloaded picture has the words, and none of the guide" {
  tab = open_sample()
  tab.click("Download the picture")
  expect becomes_true(10s, () => tab.downloads().size == 1)

  // The page's own photo reader is a way to look at it.
  tab.click("New portrait")
  tab.click("A photo")
  tab.add_file("sample.png", "image/png", tab.downloads()[0].body)
  tab.drop_files(css(".drop-zone"), ["sample.png"])
  expect becomes_true(5s, () => tab.is_enabled("Start typing"))
  tab.click("Start typing")
  rows = saved_sheet(tab).rows
  expect rows[1].shades[1..4].bytes.all(shade => shade >= '4')
  expect rows[3..].all(row => row.shades == "0".repeat(40))
}
