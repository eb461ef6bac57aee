test "too dark and too light both count, and don't cancel out" {
  // M is 9, I is 1 and the space is 0.
  expect error("MI ", [9, 1, 0]) == 0
  expect error("MI ", [6, 4, 0]) == 6
  expect error("MI ", [0, 9, 9]) == 26
  expect error("", []) == 0
}

test "the alphabet runs from light to dark" {
  var groups = List<Text>()
  for shade in 0..=darkest { groups.push(letters_of(shade).utf8_lossy()) }
  expect groups == ["", "IL", "JTY", "CFU", "SVXZ", "KOP", "AHN", "DGR", "BEQ", "MW"]
}
