import test_tabs { becomes_true }
import ../helpers { open_sample }

with test_tabs

test "the words are copied as they're laid out" {
  tab = open_sample()
  tab.type("Word", "web ill ")
  tab.click("Copy the words")
  expect tab.copied() == "MEW\n  WEB ILL" + "\n".repeat(25)
}

test "the picture is downloaded as a PNG" {
  tab = open_sample()
  tab.click("Download the picture")
  expect becomes_true(10s, () => tab.downloads().size == 1)
  file = tab.downloads()[0]
  expect file.name == "sample.png" and file.body[1..4] == "PNG".bytes
  expect file.body.be32(16) == 1840 and file.body.be32(20) == 1920
}
