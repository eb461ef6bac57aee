// The words that are offered at the caret, and which of them Enter would take.
import widgets/combobox
import ../rules/ink { space }
import ../rules/suggestions { Suggestion }
import ./easel
import ./typing

pub live offered = easel.typewriter.offers(typing.draft)

pub live list =
  combobox.choices(@offered, mode: :always_open, on.pick: typing.type_word(value.word))

live active: Suggestion? = if @list.active is some(at) { @offered.get(at) } else { none }

// What's penciled in at the caret. An offer that nobody asked for doesn't hide what's been typed,
// and nothing hides the message.
pub live preview: Text = match @active {
  some(offer) if not typing.draft.is_empty() or is_bare(offer.word.size) => offer.word
  else => typing.draft.first_bytes(@columns_to_message else typing.draft.size)
}

live columns_to_message =
  easel.row.fixed[easel.typewriter.column..].find_where(letter => letter != space)

fn is_bare(size: Int) -> Bool {
  easel.row.cells[easel.typewriter.column..][..size].trim().is_empty()
}

task start_from_the_top {
  restart on @offered

  @list.start_over()
}
