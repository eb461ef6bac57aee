test "the list is in capitals and in order, with no word twice" {
  expect words.size > 7000
  expect words.all(word => word.all(letter => letter is 'A'..='Z'))
  for at in 1..words.size { expect words[at - 1] < words[at] }
}

test "only a whole word is found" {
  expect find("MEMBER") is not none and find("I") is not none
  expect find("MEMBE") is none and find("MMMM") is none and find("") is none
}

test "MIMIC takes a K before its endings" {
  expect find("MIMICED") is none and find("MIMICING") is none
  expect find("MIMICKED") is not none and find("MIMICKING") is not none
}

fn is_vowel(letter: u8) -> Bool { letter is 'A' | 'E' | 'I' | 'O' | 'U' }

// Whether English changes the stem, or the ending, when it joins the two.
fn needs_respelling(stem: [u8], ending: Str) -> Bool {
  (before, last) = (stem[stem.size - 2], stem[stem.size - 1])
  ends_like_try = last == 'Y' and not is_vowel(before)
  ends_like_hop = stem.count(letter => is_vowel(letter) or letter == 'Y') == 1
    and is_vowel(before)
    and last is not 'W' | 'X'
  match ending {
    "S" => ends_like_try or last is 'S' | 'X' | 'Z' or (before is 'C' | 'S' and last == 'H')
    "ED" => ends_like_try or ends_like_hop or last is 'C' | 'E'
    else => ends_like_hop or last == 'C' or (last == 'E' and before != 'E')
  }
}

test "no word is another with an ending stuck on against the rules of spelling" {
  listed = Set.of(words.map(word => word.utf8_lossy()))
  var suspects = List<Text>()
  for word in listed {
    for ending in ["S", "ED", "ING"] {
      stem = word.strip_suffix(ending) else continue

      // CARED comes from CARE, and not from CAR.
      if ending != "S" and listed.has("{stem}E") { continue }
      if stem.size > 1 and listed.has(stem) and needs_respelling(stem, ending) {
        suspects.push(word)
      }
    }
  }

  // These only look like it.
  expect suspects == ["HEED", "HISS"]
}
