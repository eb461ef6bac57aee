// What Lighter and Darker do, and what the page says when a press is refused.
import widgets/toasts
import ../rules/sheet { InTheWay }
import ../rules/tone { Shift }
import ../rules/typewriter { AtEnd, Typewriter }
import ./easel { Overtaken }
import ./typing

// Why the last press did nothing, until that's been said.
var refusal: Text? = none

pub fn shift_tone(shift: Shift) {
  claim Typewriter.shift_tone.calls.size == if easel.catch_up returned some(_) { 0 } else { 1 }
  claim before Typewriter.shift_tone(_, asked) { asked == shift }

  // No press is refused in silence.
  claim Typewriter.shift_tone returned _ or @refusal is not none

  easel.change((edit it) => it.shift_tone(shift)) catch e {
    @refusal = match e {
      InTheWay(words) => explain_clash(words, shift)
      AtEnd(_) => "Another tab has changed the tone, and the picture can’t go any {shift.name}."
      Overtaken(how) => typing.explain_overtaken(how)
    }

    return
  }

  @refusal = none
  typing.forget_draft()
}

// On a phone the field may be out of sight, so this is a toast. Each replaces the last, since two
// would cover the buttons.
task tell_of_refusal {
  restart on @refusal

  reason = copy @refusal else return
  _ = await toasts.show_with_button(reason, "OK", kind: :warning)
  @refusal = none
}

fn explain_clash(words: InTheWay, shift: Shift) -> Text {
  (others, them) = if words.count == 1 {
    ("", "that word")
  } else {
    (" and {words.count - 1} more of your words", "those words")
  }

  "{shift.title} would move your message into {words.word} in row {words.row + 1}{others}. "
    + "First erase {them}, or remove the message."
}
