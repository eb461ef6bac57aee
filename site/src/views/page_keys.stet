// The keys of the whole page, and where the focus goes after a click.
import browser
import ../state/typing
import ./word_field

// Keys that work wherever the focus is, so that nobody has to find the field before typing.
pub fn press_anywhere(event: KeyEvent) {
  key = event.key.upper_ascii()
  if event.alt { return }
  if event.ctrl or event.meta {
    match key {
      "Z" if not event.shift => typing.take_back()
      "Z" | "Y" => typing.retrace(:forward)
      else => return
    }
  } else {
    if event.in_text_field { return }
    if key.size == 1 and key[0] is 'A'..='Z' {
      typing.enter(typing.draft + key)
    } else if key is "ENTER" | "BACKSPACE" and is_on(event.handle, "input[type=range]") {
      // The slider keeps the focus for its arrows, but has no use for these.
      _ = word_field.press(event)
    } else {
      return
    }

    Window.focus("word")
  }

  event.prevent_default()
}

// After a click with the mouse, the keys go on playing. This hears the mouse's release, since a
// disabled button has no click, and a key or a finger has one. A finger mustn't bring up the
// keyboard, and a dialog gives the focus back to the button that opened it.
pub fn release_anywhere(event: PointerEvent) {
  if event.touch or event.pen or event.button != 0 { return }
  if is_on(event.handle, "input, dialog, [aria-haspopup=dialog]") { return }
  has_selected_text = document.get_selection()?.is_collapsed == false
  if has_selected_text and not is_on(event.handle, "button, canvas") { return }

  // In a narrow window, scrolling to the field would hide the portrait.
  document.element("input#word").focus(prevent_scroll: true)
}

// Whether the event happened on, or inside, an element that matches.
fn is_on(event: EventHandle, selector: Literal) -> Bool {
  browser.event_of(event)?.target?.as<Element>()?.closest(selector) is not none
}
