// The word that's being typed, and what the typewriter's keys and the row's buttons do.
import widgets/toasts
import ../rules/draft { letters_in, with_plain_spaces }
import ../rules/row { Refusal }
import ../rules/typewriter { Typewriter }
import ./easel { Overtaken }
import ./history { Way }
import ./undoing
import ./viewpoint

// These letters aren't on the sheet until they make a word.
pub var draft = ""

// Why the last key did nothing.
pub var complaint: Text? = none

// Takes all that's in the field. Any white space ends a word, so several can be pasted at once.
pub fn enter(text: Str) {
  spec parts = with_plain_spaces(text).split(' ').list()
  spec ended = parts[..parts.size - 1]

  // Only what a space has ended is tried on the sheet, and all of that is, until one is refused.
  claim before type_word(letters) {
    type_word never returned false and any part in ended { letters == letters_in(part) }
  }

  claim type_word returned false or operate returned false or every part in ended {
    letters_in(part).is_empty() or type_word(letters_in(part)) returned true
  }

  forget_draft()
  spaced = with_plain_spaces(text)
  pieces = spaced.split(' ').list()
  for at, piece in pieces {
    letters = letters_in(piece)
    @draft = copy letters
    if at == pieces.size - 1 { return }
    is_taken = if letters.is_empty() { move_by(1) } else { type_word(letters) }
    if not is_taken {
      mention_untyped(pieces[at + 1..].count(later => not letters_in(later).is_empty()))
      return
    }
  }
}

fn mention_untyped(words: Int) {
  if words > 0 and edit @complaint is some(complaint) {
    complaint.add(" {words.with_noun("more word wasn’t", "more words weren’t")} typed.")
  }
}

// Returns false if the word is refused.
pub fn type_word(letters: Str) -> ignorable Bool {
  // The typewriter is given these very letters, once, and it alone decides, unless they were meant
  // for a portrait or a row that another tab has changed.
  claim Typewriter.type_word.calls.size == if easel.catch_up returned some(_) { 0 } else { 1 }
  claim before Typewriter.type_word(_, word) { word == letters.bytes }
  claim result == (Typewriter.type_word returned _)

  // No word is refused in silence.
  claim result or @complaint is not none

  was_perfect = easel.progress.is_perfect()
  if not try_key(letters, (edit it) => it.type_word(letters)) { return false }
  forget_draft()
  if easel.progress.is_perfect() and not was_perfect {
    toasts.show("You’ve matched the machine on every one of your rows.", kind: :success)
    viewpoint.walk_to(viewpoint.farthest)
  }

  true
}

// Anything but typing a word abandons the letters so far, which were meant for where they were.
// Returns false if the key is refused.
fn operate(key: fn(edit Typewriter) fails Refusal) -> ignorable Bool {
  claim result or @complaint is not none

  forget_draft()
  try_key("", key)
}

// Returns false, and says why, if the key is refused. `letters` is the word that it types, if any.
fn try_key(letters: Str, key: fn(edit Typewriter) fails Refusal) -> Bool {
  easel.change(key) catch e {
    @complaint = match e {
      Refusal(refusal) => explain(refusal, letters)
      Overtaken(how) => explain_overtaken(how)
    }

    return false
  }

  true
}

table explain(refusal: Refusal, letters: Str) -> Text {
  :machines_row  | _ => "The machine typed this row. Take it over to change it."
  :unknown_word  | _ => "{letters} isn’t in the word list."
  :too_long      | _ => "{letters} doesn’t fit, and words never break across rows."
  :meets_message | _ => "{letters} would run into your message."
  :message_word  | _ => "That word is part of your message. Use Message to change it."
}

pub table explain_overtaken(how: Overtaken) -> Text {
  :swapped     => "Another tab has changed portraits, so nothing was done. This is the new one."
  :row_changed => "Another tab or a recovered save has just changed this row, so nothing was done."
}

pub fn forget_draft() {
  @draft = ""
  @complaint = none
}

pub fn go_to(row: Int, column: Int) { operate((edit it) => it.go_to(row, column)) }

pub fn move_by(columns: Int) -> ignorable Bool {
  operate((edit it) => it.go_to(it.row, it.column + columns))
}

pub fn change_row_by(rows: Int) { operate((edit it) => it.go_to_row(it.row + rows)) }

pub fn backspace() {
  if @draft.is_empty() {
    operate((edit it) => it.backspace())
  } else {
    enter(copy @draft[..@draft.size - 1])
  }
}

pub fn delete() { operate((edit it) => it.delete()) }

pub fn clear_row() { operate((edit it) => it.clear_row()) }

pub fn hand_row_to_machine() { operate((edit it) => it.hand_row_to_machine()) }

// After the last row, it's time to look at the result.
pub fn carriage_return() {
  var has_moved = false
  is_taken = operate((edit it) => has_moved = it.carriage_return())
  if is_taken and not has_moved { viewpoint.walk_to(viewpoint.farthest) }
}

pub fn skip_ahead() {
  if easel.row.typist == :player and easel.typewriter.picture_ahead() is some(column) {
    go_to(easel.typewriter.row, column)
  } else {
    carriage_return()
  }
}

// In the middle of a word, only its letters are taken back.
pub fn take_back() {
  claim (undoing.retrace called) == old @draft.is_empty()
  claim undoing.retrace called or @draft.is_empty()

  if @draft.is_empty() { retrace(:back) } else { forget_draft() }
}

pub fn retrace(way: Way) {
  forget_draft()
  undoing.retrace(way)
}
