import ./ink { Shade }

fn picture_of(number: Int) -> List<List<Shade>> { draw(Sitter.numbered(number)).shades(:portrait) }

test "a number always gives the same face, and the next one gives another" {
  expect picture_of(7) == picture_of(7)
  expect picture_of(7) != picture_of(8)
}

test "every sitter has two dark eyes, light cheeks and bare paper in the corner" {
  number = each(0..24)
  picture = picture_of(number)
  eyes = picture[16]
  expect eyes[11..18].any(shade => shade >= 8) and eyes[22..29].any(shade => shade >= 8)
  expect picture[20][12..17].any(shade => shade <= 4)
    and picture[20][23..28].any(shade => shade <= 4)
  expect picture[0][0] == 0
}
