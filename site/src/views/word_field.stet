// Where words are typed.
import browser
import icons { Icon }
import widgets/combobox
import ../state/easel
import ../state/offers
import ../state/typing
import ./letters { Letters }

pub view WordField() {
  // On a phone, the focus would scroll the portrait away.
  var is_wide = Window.matches_media("(min-width: 54rem)")

  <div class="keys">
    <input
      id="word"
      aria-label="Word"
      role="combobox"
      aria-autocomplete="list"
      aria-expanded={offers.list.is_showing}
      aria-controls={offers.list.id}
      aria-activedescendant={offers.list.active_id}
      aria-describedby="complaint"
      placeholder="Type or pick a word"
      autocomplete="off"
      autocapitalize="characters"
      spellcheck="false"
      autofocus={@is_wide}
      value={typing.draft}
      on.input={typing.enter(value)}
      on.paste={paste(event)}
      on.keydown={if press(event) { event.prevent_default() }}
    />
    <button class="icon" aria-label="Left" data-tip="Left" on.click={typing.move_by(-1)}>
      <Icon name={icons.arrow_left}/>
    </button>
    <button class="icon" aria-label="Right" data-tip="Right" on.click={typing.move_by(1)}>
      <Icon name={icons.arrow_right}/>
    </button>
    <button class="icon" aria-label="Backspace" data-tip="Backspace" on.click={typing.backspace()}>
      <Icon name={icons.delete}/>
    </button>
  </div>
  <p id="complaint" class="danger" role="status">{typing.complaint else ""}</p>
  <Offers/>
}

view Offers() {
  <div class="offers">
    if not offers.offered.is_empty() {
      <combobox.Listbox list={offers.list} popup_label="Words that fit here">
        view row(offer) {
          <Letters text={offer.word}/>
          <small>
            if offer.error == 0 { "exact" } else { "off by {offer.error}" }
          </small>
        }
      </combobox.Listbox>
    } else if easel.row.typist == :machine {
      <p>"The machine typed this row, so it doesn’t count toward your score."</p>
    } else if not typing.draft.is_empty() {
      <p>"No word that begins with {typing.draft} fits here."</p>
    } else if easel.typewriter.picture_ahead() is not none {
      if easel.row.room_at(easel.typewriter.column) == 0 {
        <p>"Your message is here. Enter steps past it."</p>
      } else {
        <p>"No word beats bare paper here. Enter skips ahead."</p>
      }
    } else {
      <Verdict/>
    }
  </div>
}

// This is shown once the caret has passed the end of the picture.
view Verdict() {
  live score = easel.row.score()
  live is_last = easel.sheet.next_to_improve(easel.typewriter.row + 1) is none

  <p class="verdict">
    <strong class.matched={@score.is_perfect()}>
      if @score.is_perfect() {
        "No words could do this row better."
      } else {
        "The machine’s error is {@score.error - @score.lowest} lower."
      }
    </strong>
    if not @score.is_perfect() { "Try other lengths of word, or ask for a hint. " }
    if @is_last { "Enter steps back to look." } else { "Enter goes on to the next row." }
  </p>
}

// The browser would drop a line break at the end, and so leave the last word in the field.
fn paste(event: TextEvent) {
  if not (event.text.ends_with("\n") or event.text.ends_with("\r")) { return }
  field = document.element("input#word").value
  (start, end) = event.selection else return
  event.prevent_default()
  typing.enter(field[..start] + event.text.replace("\r\n", "\n") + field[end..])
}

// Returns false to leave the key to the field, which has the arrows while there are letters in it.
pub fn press(event: KeyEvent) -> Bool {
  if event.ctrl or event.meta or event.alt { return false }
  is_empty = typing.draft.is_empty()
  match event.key {
    "Enter" if event.shift => typing.carriage_return()
    "Enter" | "ArrowUp" | "ArrowDown" if not offers.offered.is_empty() =>
      return offers.list.press(event)
    "Enter" if is_empty => typing.skip_ahead()
    "Enter" => typing.type_word(copy typing.draft)
    "Escape" => typing.forget_draft()
    "PageUp" | "ArrowUp" => typing.change_row_by(-1)
    "PageDown" | "ArrowDown" => typing.change_row_by(1)
    "Home" if is_empty => typing.change_row_by(0)
    "ArrowLeft" if is_empty => typing.move_by(-1)
    "ArrowRight" if is_empty => typing.move_by(1)
    "Backspace" if is_empty => typing.backspace()
    "Delete" if is_empty => typing.delete()
    else => return false
  }

  true
}
