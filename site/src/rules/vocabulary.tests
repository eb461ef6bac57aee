test "the list is in capitals and in order, with no word twice" {
  expect words.size > 7000
  expect words.all(word => word.all(letter => letter is 'A'..='Z'))
  for at in 1..words.size { expect words[at - 1] < words[at] }
}

test "only a whole word is found" {
  expect find("MEMBER") is not none and find("I") is not none
  expect find("MEMBE") is none and find("MMMM") is none and find("") is none
}

test "MIMIC takes a K before its endings" {
  expect find("MIMICED") is none and find("MIMICING") is none
  expect find("MIMICKED") is not none and find("MIMICKING") is not none
}
