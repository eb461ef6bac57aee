// How a key's change is made: all at once or not at all, and as one step for Undo.
import extra/undo { History }
import ./typewriter { Typewriter }

// Returns whether the sheet changed. Only that is a step to undo, and not a move of the caret.
pub fn make<E: Copy>(
  edit typewriter: Typewriter,
  edit history: History<Typewriter>,
  change: fn(edit Typewriter) fails E,
) -> Bool fails E {
  claim if fails { identical(typewriter, old typewriter) }
  claim if succeeds { result == (typewriter.sheet != old typewriter.sheet) }

  // Undo goes back to just how things were, and never seems to do nothing.
  claim if succeeds and result {
    History<Typewriter>.record.calls.size == 1
  } else {
    identical(history, old history)
  }

  claim before History<Typewriter>.record(_, step) { identical(step, old typewriter) }

  var changed = copy typewriter
  change(edit changed)
  before = replace(edit typewriter, changed)
  if before.sheet == typewriter.sheet { return false }
  history.record(before)
  true
}

// Nothing calls this. It shows that a word has the same effect as a step as it has by itself.
pub fn step_types_word(
  take start: Typewriter,
  take history: History<Typewriter>,
  letters: [u8],
) -> Bool {
  claim result

  var alone = copy start, stepped = start, steps = history
  var is_refused_alone = false, is_refused_as_step = false
  alone.type_word(letters) catch _ { is_refused_alone = true }
  _ = make(edit stepped, edit steps, (edit it) => it.type_word(letters)) catch _ {
    is_refused_as_step = true
  }

  is_refused_alone == is_refused_as_step and stepped == alone
}
