// Where words are typed.
import browser
import icons { Icon }
import widgets/combobox
import ../state/easel
import ../state/offers
import ../state/typing
import ./letters { Letters }

pub view WordField() {
  // On a phone, the focus would scroll the portrait away.
  var is_wide = Window.matches_media("(min-width: 54rem)")

  <div class="keys">
    <input
      id="word"
      aria-label="Word"
      role="combobox"
      aria-autocomplete="list"
      aria-expanded={offers.list.is_showing}
      aria-controls={offers.list.id}
      aria-activedescendant={offers.list.active_id}
      aria-describedby="complaint"
      placeholder="Type or pick a word"
      autocomplete="off"
      autocapitalize="characters"
      spellcheck="false"
      autofocus={@is_wide}
      value={typing.draft}
      on.input={typing.enter(value)}
      on.paste={paste(event)}
      on.keydown={if press(event) { event.prevent_default() }}
    />
    <button class="icon" aria-label="Left" data-tip="Left" on.click={typing.move_by(-1)}>
      <Icon name={icons.arrow_left}/>
    </button>
    <button class="icon" aria-label="Right" data-tip="Right" on.click={typing.move_by(1)}>
      <Icon name={icons.arrow_right}/>
    </button>
    <button class="icon" aria-label="Backspace" data-tip="Backspace" on.click={typing.backspace()}>
      <Icon name={icons.delete}/>
    </button>
  </div>
  <p id="complaint" class="danger" role="status">{typing.complaint else ""}</p>
  <Offers/>
}

view Offers() {
  <div class="offers">
    if not offers.offered.is_empty() {
      <combobox.Listbox list={offers.list} popup_label="Words that fit here">
        view row(offer) {
          <Letters text={offer.word}/>
          <small>
            if offer.error == 0 { "exact" } else { "off by {offer.error}" }
          </small>
        }
      </combobox.Listbox>
    } else if easel.row.typist == :machine {
      <p>"The machine typed this row, so it doesn’t count toward your score."</p>
    } else if not typing.draft.is_empty() {
      <p>"No word that begins with {typing.draft} fits here."</p>
    } else if easel.typewriter.picture_ahead() is not none {
      if easel.row.room_at(easel.typewriter.column) == 0 {
        <p>"Your message is here. Enter steps past it."</p>
      } else {
        <p>"No word beats bare paper here. Enter skips ahead."</p>
      }
    } else {
      <Verdict/>
    }
  </div>
}

// This is shown once the caret has passed the end of the picture.
view Verdict() {
  live score = easel.row.score()
  live is_last = easel.sheet.next_to_improve(easel.typewriter.row + 1) is none

  <p class="verdict">
    <strong class.matched={@score.is_perfect()}>
      if @score.is_perfect() {
        "No words could do this row better."
      } else {
        "The machine’s error is {@score.error - @score.lowest} lower."
      }
    </strong>
    if not @score.is_perfect() { "Try other lengths of word, or ask for a hint. " }
    if @is_last { "Enter steps back to look." } else { "Enter goes on to the next row." }
  </p>
}

// The browser would drop a line break at the end, and so leave the last word in the field.
fn paste(event: TextEvent) {
  if not (event.text.ends_with("\n") or event.text.ends_with("\r")) { return }
  field = document.element("input#word").value
  (start, end) = event.selection else return
  event.prevent_default()
  typing.enter(field[..start] + event.text.replace("\r\n", "\n") + field[end..])
}

// Returns false to leave the key to the field, which has the arrows while there are letters in it.
fn press(event: KeyEvent) -> Bool {
  if event.ctrl or event.meta or event.alt { return false }
  is_empty = typing.draft.is_empty()
  match event.key {
    "Enter" if event.shift => typing.carriage_return()
    "Enter" | "ArrowUp" | "ArrowDown" if not offers.offered.is_empty() =>
      return offers.list.press(event)
    "Enter" if is_empty => typing.skip_ahead()
    "Enter" => typing.type_word(copy typing.draft)
    "Escape" => typing.forget_draft()
    "PageUp" | "ArrowUp" => typing.change_row_by(-1)
    "PageDown" | "ArrowDown" => typing.change_row_by(1)
    "Home" if is_empty => typing.change_row_by(0)
    "ArrowLeft" if is_empty => typing.move_by(-1)
    "ArrowRight" if is_empty => typing.move_by(1)
    "Backspace" if is_empty => typing.backspace()
    "Delete" if is_empty => typing.delete()
    else => return false
  }

  true
}

// Keys that work wherever the focus is, so that nobody has to find the field before typing.
pub fn press_anywhere(event: KeyEvent) {
  key = event.key.upper_ascii()
  if event.alt { return }
  if event.ctrl or event.meta {
    match key {
      "Z" if not event.shift => typing.take_back()
      "Z" | "Y" => typing.retrace(:forward)
      else => return
    }
  } else {
    if event.in_text_field { return }
    if key.size == 1 and key[0] is 'A'..='Z' {
      typing.enter(typing.draft + key)
    } else if key is "ENTER" | "BACKSPACE" and is_on(event.handle, "input[type=range]") {
      // The slider keeps the focus for its arrows, but has no use for these.
      _ = press(event)
    } else {
      return
    }

    Window.focus("word")
  }

  event.prevent_default()
}

// After a click with the mouse, the keys go on playing. This hears the mouse's release, since a
// disabled button has no click, and a key or a finger has one. A finger mustn't bring up the
// keyboard, and a dialog gives the focus back to the button that opened it.
pub fn release_anywhere(event: PointerEvent) {
  if event.touch or event.pen or event.button != 0 { return }
  if is_on(event.handle, "input, dialog, [aria-haspopup=dialog]") { return }
  has_selected_text = document.get_selection()?.is_collapsed == false
  if has_selected_text and not is_on(event.handle, "button, canvas") { return }

  // In a narrow window, scrolling to the field would hide the portrait.
  document.element("input#word").focus(prevent_scroll: true)
}

// Whether the event happened on, or inside, an element that matches.
fn is_on(event: EventHandle, selector: Literal) -> Bool {
  browser.event_of(event)?.target?.as<Element>()?.closest(selector) is not none
}
