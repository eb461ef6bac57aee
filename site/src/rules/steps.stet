// How a key's change is made: all at once or not at all, and as one step for Undo.
import extra/undo { History }
import ./typewriter { Typewriter }

// The id tells a portrait from any other, even one with the same title and picture.
pub data Portrait { id: Text, typewriter: Typewriter }

// Returns whether the sheet changed. Only that is a step to undo, and not a move of the caret.
pub fn make<E: Copy>(
  edit portrait: Portrait,
  edit history: History<Portrait>,
  change: fn(edit Typewriter) fails E,
) -> Bool fails E {
  claim portrait.id == old portrait.id
  claim if fails { identical(portrait, old portrait) }
  claim if succeeds {
    result == (portrait.typewriter.sheet != old portrait.typewriter.sheet)
  }

  // Undo goes back to just how things were, and never seems to do nothing.
  claim if succeeds and result {
    History<Portrait>.record.calls.size == 1
  } else {
    identical(history, old history)
  }

  claim before History<Portrait>.record(_, step) { identical(step, old portrait) }

  var changed = copy portrait
  change(edit changed.typewriter)
  before = replace(edit portrait, changed)
  if before.typewriter.sheet == portrait.typewriter.sheet { return false }
  history.record(before)
  true
}

// Nothing calls this. It shows that a word has the same effect as a step as it has by itself.
pub fn step_types_word(
  take start: Portrait,
  take history: History<Portrait>,
  letters: [u8],
) -> Bool {
  claim result

  var alone = copy start.typewriter, stepped = start, steps = history
  var is_refused_alone = false, is_refused_as_step = false
  alone.type_word(letters) catch _ { is_refused_alone = true }
  _ = make(edit stepped, edit steps, (edit it) => it.type_word(letters)) catch _ {
    is_refused_as_step = true
  }

  is_refused_alone == is_refused_as_step and stepped.typewriter == alone
}
