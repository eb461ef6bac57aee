// The word that's being typed, and what the page's keys and buttons do.
import widgets/toasts
import ../rules/draft { letters_in, with_plain_spaces }
import ../rules/row { Refusal }
import ../rules/sheet { InTheWay }
import ../rules/tone { Shift }
import ../rules/typewriter { AtEnd, Typewriter }
import ./easel { Overtaken }
import ./history { Way }
import ./undoing
import ./viewpoint

// These letters aren't on the sheet until they make a word.
pub var draft = ""

// Why the last key did nothing.
pub var complaint: Text? = none

// Why the last press of Lighter or Darker did nothing, until that's been said.
var tone_refusal: Text? = none

data RowId { portrait: Text, number: Size }

live caret_row = RowId { portrait: easel.in_hand.id, number: easel.typewriter.row }

// The row whose carriage shows where the machine put its words.
var hinted_row: RowId? = none
pub live shows_hint = @hinted_row == @caret_row

pub fn toggle_hint() {
  @hinted_row = if @shows_hint { none } else { @caret_row }
}

// A portrait that's been chosen in a dialog starts up close, with nothing left over from the last.
pub action sit_down() {
  restart if running

  forget_draft()
  viewpoint.stand_at(0)

  // The dialog gives the focus back to its button as it closes, so this waits for that.
  await next_draw()

  // On a touch screen the focus would bring up the keyboard, which hides the offers.
  if not Window.matches_media("(pointer: coarse)") { Window.focus("word") }
}

// Takes all that's in the field. Any white space ends a word, so several can be pasted at once.
pub fn enter(text: Str) {
  spec parts = with_plain_spaces(text).split(' ').list()
  spec ended = parts[..parts.size - 1]

  // Only what a space has ended is tried on the sheet, and all of that is, until one is refused.
  claim before type_word(letters) {
    type_word never returned false and any part in ended { letters == letters_in(part) }
  }

  claim type_word returned false or operate returned false or every part in ended {
    letters_in(part).is_empty() or type_word(letters_in(part)) returned true
  }

  forget_draft()
  spaced = with_plain_spaces(text)
  pieces = spaced.split(' ').list()
  for at, piece in pieces {
    letters = letters_in(piece)
    @draft = copy letters
    if at == pieces.size - 1 { return }
    is_taken = if letters.is_empty() { move_by(1) } else { type_word(letters) }
    if not is_taken {
      mention_untyped(pieces[at + 1..].count(later => not letters_in(later).is_empty()))
      return
    }
  }
}

fn mention_untyped(words: Int) {
  if words > 0 and edit @complaint is some(complaint) {
    complaint.add(" {words.with_noun("more word wasn’t", "more words weren’t")} typed.")
  }
}

// Returns false if the word is refused.
pub fn type_word(letters: Str) -> ignorable Bool {
  // The typewriter is given these very letters, once, and it alone decides, unless they were meant
  // for a portrait or a row that another tab has changed.
  claim Typewriter.type_word.calls.size == if easel.catch_up returned some(_) { 0 } else { 1 }
  claim before Typewriter.type_word(_, word) { word == letters.bytes }
  claim result == (Typewriter.type_word returned _)

  // No word is refused in silence.
  claim result or @complaint is not none

  was_perfect = easel.progress.is_perfect()
  easel.change((edit typewriter) => typewriter.type_word(letters)) catch e {
    @complaint = match e {
      Refusal(refusal) => explain(refusal, letters)
      Overtaken(how) => explain_overtaken(how)
    }

    return false
  }

  forget_draft()
  if easel.progress.is_perfect() and not was_perfect {
    toasts.show("You’ve matched the machine on every one of your rows.", kind: :success)
    viewpoint.walk_to(viewpoint.farthest)
  }

  true
}

table explain(refusal: Refusal, letters: Str) -> Text {
  :machines_row  | _ => "The machine typed this row. Take it over to change it."
  :unknown_word  | _ => "{letters} isn’t in the word list."
  :too_long      | _ => "{letters} doesn’t fit, and words never break across rows."
  :meets_message | _ => "{letters} would run into your message."
  :message_word  | _ => "That word is part of your message. Use Message to change it."
}

table explain_overtaken(how: Overtaken) -> Text {
  :swapped     => "Another tab has changed portraits, so nothing was done. This is the new one."
  :row_changed => "Another tab or a recovered save has just changed this row, so nothing was done."
}

pub fn forget_draft() {
  @draft = ""
  @complaint = none
}

// Anything but typing a word abandons the letters so far, which were meant for where they were.
// Returns false if the key is refused.
fn operate(key: fn(edit Typewriter) fails Refusal) -> ignorable Bool {
  claim result or @complaint is not none

  forget_draft()
  easel.change(key) catch e {
    @complaint = match e {
      Refusal(refusal) => explain(refusal, "")
      Overtaken(how) => explain_overtaken(how)
    }

    return false
  }

  true
}

pub fn go_to(row: Int, column: Int) { operate((edit it) => it.go_to(row, column)) }

pub fn move_by(columns: Int) -> ignorable Bool {
  operate((edit it) => it.go_to(it.row, it.column + columns))
}

pub fn change_row_by(rows: Int) { operate((edit it) => it.go_to_row(it.row + rows)) }

pub fn backspace() {
  if @draft.is_empty() {
    operate((edit it) => it.backspace())
  } else {
    enter(copy @draft[..@draft.size - 1])
  }
}

pub fn delete() { operate((edit it) => it.delete()) }

pub fn clear_row() { operate((edit it) => it.clear_row()) }

pub fn hand_row_to_machine() { operate((edit it) => it.hand_row_to_machine()) }

pub fn shift_tone(shift: Shift) {
  claim Typewriter.shift_tone.calls.size == if easel.catch_up returned some(_) { 0 } else { 1 }
  claim before Typewriter.shift_tone(_, asked) { asked == shift }

  // No press is refused in silence.
  claim Typewriter.shift_tone returned _ or @tone_refusal is not none

  easel.change((edit it) => it.shift_tone(shift)) catch e {
    @tone_refusal = match e {
      InTheWay(words) => explain_clash(words, shift)
      AtEnd(_) => "Another tab has changed the tone, and the picture can’t go any {shift.name}."
      Overtaken(how) => explain_overtaken(how)
    }

    return
  }

  @tone_refusal = none
  forget_draft()
}

// On a phone the field may be out of sight, so this is a toast. Each replaces the last, since two
// would cover the buttons.
task tell_of_refused_tone {
  restart on @tone_refusal

  reason = copy @tone_refusal else return
  _ = await toasts.show_with_button(reason, "OK", kind: :warning)
  @tone_refusal = none
}

fn explain_clash(words: InTheWay, shift: Shift) -> Text {
  (others, them) = if words.count == 1 {
    ("", "that word")
  } else {
    (" and {words.count - 1} more of your words", "those words")
  }

  "{shift.title} would move your message into {words.word} in row {words.row + 1}{others}. "
    + "First erase {them}, or remove the message."
}

// After the last row, it's time to look at the result.
pub fn carriage_return() {
  var has_moved = false
  is_taken = operate((edit it) => has_moved = it.carriage_return())
  if is_taken and not has_moved { viewpoint.walk_to(viewpoint.farthest) }
}

pub fn skip_ahead() {
  if easel.row.typist == :player and easel.typewriter.picture_ahead() is some(column) {
    go_to(easel.typewriter.row, column)
  } else {
    carriage_return()
  }
}

// In the middle of a word, only its letters are taken back.
pub fn take_back() {
  claim (undoing.retrace called) == old @draft.is_empty()
  claim undoing.retrace called or @draft.is_empty()

  if @draft.is_empty() { retrace(:back) } else { forget_draft() }
}

pub fn retrace(way: Way) {
  forget_draft()
  undoing.retrace(way)
}
