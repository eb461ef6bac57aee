// Saves the portrait in hand after each change, and tries again if there was no room.
import widgets/toasts
import ../rules/hand { Hand }
import ../rules/saved
import ./easel
import ./news
import ./notices
import ./store

task save_each_change {
  run while easel.held.saving != :done
  restart on easel.sheet

  save_soon()
}

pub action save_soon() {
  restart if running

  await save()
}

// Returns once the portrait in hand is saved, or has been found to have no room.
pub fn save() {
  loop {
    easel.catch_up()
    if is_saved() or await try_to_save(copy easel.held) { return }
  }
}

// Returns false, and does nothing, if this tab or another has changed the portrait meanwhile.
fn try_to_save(meant: Hand) -> Bool {
  // A sheet is only ever saved under its own portrait's id.
  claim before store.save(id, text) {
    id == meant.portrait.id and saved.encode(meant.portrait.typewriter.sheet) returned text
  }

  // The slow work comes before the wait, and the check after it, so that the save follows at once.
  claim before store.save(id, _) {
    after saved.encode(_) returned _ { news.wait_until_heard called }
      and after news.wait_until_heard returned _ { store.is_as_read(id) returned true }
  }

  claim result == (store.save called)
  claim (mark_saved called) == (store.save returned true)

  (id, text) = (meant.portrait.id, saved.encode(meant.portrait.typewriter.sheet))
  await news.wait_until_heard()
  if easel.held != meant or not is_current(id) { return false }
  if store.save(id, text) { mark_saved() } else { easel.mark_waiting() }
  true
}

fn mark_saved() {
  if easel.held.saving == :waiting_apart { notices.tell_of_separate_portrait(easel.sheet.title) }
  easel.hold_saved(easel.in_hand)
}

pub fn is_saved() -> Bool {
  news.has_recovered() and easel.held.saving == :done and store.holdings.texts.has(easel.in_hand.id)
}

// Whether this tab knows all that's been saved for that portrait.
pub fn is_current(id: Str) -> Bool { news.has_recovered() and store.is_as_read(id) }

task warn_while_waiting {
  run while easel.held.is_waiting()
  restart on easel.sheet

  warning = "Your changes couldn't be saved on this device."
  while await toasts.show_with_button(warning, "Try again", kind: :error, duration: 0s) {
    save_soon()
  }
}

var portraits_counted = 0

// Removing a portrait, in this tab or another, may make room. Starting one can't, and a save would
// take the other tab off it.
task retry_after_removal {
  restart on store.holdings.texts.size

  is_fewer = store.holdings.texts.size < @portraits_counted
  @portraits_counted = store.holdings.texts.size
  if is_fewer and easel.held.is_waiting() { save_soon() }
}
