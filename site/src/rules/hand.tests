import ./drawing { Drawing }

fn blank_sheet() -> Sheet { Sheet("Blank", Drawing.blank(), :miniature, :whole) }

fn with_word(row: Size, word: Str) -> Sheet {
  var sheet = blank_sheet()
  sheet.type_word(row, 0, word) catch _ { panic("it should fit") }
  sheet
}

// The portrait "ours" was saved blank. Unless that's all done, WEB has since been typed in row 1.
fn ours(saving: Saving) -> Hand {
  sheet = if saving == :done { blank_sheet() } else { with_word(0, "WEB") }
  portrait = Portrait { id: "ours", typewriter: Typewriter(sheet) }
  Hand { portrait, last_saved: blank_sheet(), saving }
}

// Another tab has saved this sheet as "ours", and has the portrait with this id in hand.
fn Hand.hear_of(edit self, sheet: Sheet, in_hand: Text) -> Finding {
  blank = saved.encode(blank_sheet())
  var texts = Map<Text, Text>()
  texts["ours"] = saved.encode(sheet)
  texts["theirs"] = blank
  @catch_up(blank, Holdings { texts, recent: [in_hand] }, "spare")
}

test "a save that's only of another portrait on the shelf changes nothing" {
  saving = each(Saving.done, Saving.due, Saving.waiting)
  var hand = ours(saving)
  expect hand.hear_of(blank_sheet(), "ours") == :unchanged and hand == ours(saving)
}

test "another tab's word is taken in, with a change that's due unless that's in the same row" {
  (saving, row, due, rows) = each(
    (Saving.done, Size(1), Due.nothing_due, ["", "OWL"]),
    (Saving.due, Size(1), Due.merged, ["WEB", "OWL"]),
    (Saving.due, Size(0), Due.refused, ["OWL", ""]),
  )
  var hand = ours(saving)
  expect hand.hear_of(with_word(row, "OWL"), "ours") == :updated(due)
  expect hand.portrait.typewriter.sheet.text().lines()[..2] == rows
  expect (hand.saving == :due) == (due == :merged)
}

test "another tab's change of portrait is followed, and refuses a change that's due" {
  (saving, due) = each((Saving.done, Due.nothing_due), (Saving.due, Due.refused))
  var hand = ours(saving)
  expect hand.hear_of(blank_sheet(), "theirs") == :swapped(due)
  expect hand.portrait.id == "theirs" and hand.saving == :done
}

test "waiting work outlasts a change of portrait, and is set apart by a change to its own" {
  var hand = ours(:waiting)
  expect hand.hear_of(blank_sheet(), "theirs") == :unchanged and hand.portrait.id == "ours"
  expect hand.hear_of(with_word(1, "OWL"), "ours") == :set_apart and hand.portrait.id == "spare"
  expect hand.portrait.typewriter == ours(:waiting).portrait.typewriter
}
