import ./drawing { Drawing }
import ./placing { Survey }
import ./message

type Change = word | other_word | erasure | hand_over | take_over | tone | message | word_in_corner

// The top left corner is black, so the message MEW goes there. The player has the odd rows, and the
// first.
fn base() -> Sheet {
  corner = Drawing.of((x, y) => if x < 18 and y < 96 { 1.0 } else { 0.0 })
  var sheet = Sheet("Corner", corner, :miniature, :half)
  sheet.clear_row(0)
  sheet.type_word(3, 9, "OWL")
  sheet
}

fn changed(take sheet: Sheet, change: Change) -> Sheet {
  var after = sheet
  match change {
    :word => after.type_word(1, 9, "CAT")
    :other_word => after.type_word(1, 20, "DOG")
    :erasure => after.erase_word(3, 9)
    :hand_over => after.hand_row_to_machine(5)
    :take_over => after.clear_row(2)
    :tone => after.set_tone(-1)
    :message => {
      words = message.read("mew")
      after.set_message(Survey(after.picture()).place(words) else panic("it fits"))
    }
    :word_in_corner => after.type_word(0, 3, "I")
  }

  after
}

table clashes(one: Change, other: Change) -> Bool {
  :word    | :other_word              => true
  :message | :tone or :word_in_corner => true
  _        | _                        => false
}

test "two changes come out as if one had followed the other, unless they clash" {
  set_time_limit(2m)
  start = base()
  sheets = Change.all.map(change => changed(start, change))
  for ours in Change.all {
    for theirs in Change.all {
      both = merged(start, sheets[Int(ours)], sheets[Int(theirs)])
      if ours == theirs or clashes(ours, theirs) or clashes(theirs, ours) {
        expect both is none
      } else {
        expect both == changed(sheets[Int(ours)], theirs)
      }
    }
  }
}

test "a sheet with another picture isn't merged" {
  other = Sheet("Snow", Drawing.blank(), each(:miniature, :grand), :half)
  expect merged(base(), changed(base(), :word), other) is none
}
