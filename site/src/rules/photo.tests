fn gray_photo(level_at: fn(Int) -> u8) -> List<u8> {
  List.filled_by(4 * width * height, at => if at % 4 == 3 {
    u8(255)
  } else {
    level_at(at / 4 % width)
  })
}

test "a dim photo is stretched from white to black" {
  row = develop(gray_photo(x => u8(90 - x / 60 * 30))).shades(:miniature)[0]
  expect row[0] == 0 and row[15] == 5 and row[29] == 9
}

test "a photo of one gray keeps it" {
  expect develop(gray_photo(_ => 85)).shades(:miniature)[0][0] == 6
}
