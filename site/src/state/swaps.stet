// Changes of portrait: starting one, taking one down from the shelf, and removing one from there.
import page
import extra/undo { History }
import widgets/toasts
import ../rules/saved
import ../rules/sheet { Sheet }
import ../rules/steps { Portrait }
import ../rules/typewriter { Typewriter }
import ./easel
import ./history
import ./news
import ./saver
import ./store

// Saves the portrait in hand, and only then asks which sheet to start, since the player may have
// had second thoughts meanwhile. Returns false if the old portrait is still in hand.
pub fn start(choose_sheet: fn() -> Sheet?) -> Bool {
  await saver.save()
  chosen = choose_sheet() else return false
  easel.catch_up()
  take_up(Portrait { id: page.uuid(), typewriter: Typewriter(chosen) })
}

// Saves the portrait in hand, and goes on if the other is still wanted by then. Returns false if
// that one isn't now in hand. Another tab may have removed it, or opened it.
pub fn take_down(id: Str, is_still_wanted: fn() -> Bool) -> Bool {
  await saver.save()
  if not is_still_wanted() { return false }
  easel.catch_up()
  if id == easel.in_hand.id { return true }
  found = saved.decode(store.holdings.texts.get(id) else return false) else return false
  take_up(Portrait { id, typewriter: Typewriter(found) })
}

// A change of portrait is one step for Undo.
fn take_up(portrait: Portrait) -> Bool {
  claim History<Portrait>.record.calls.size == if result { 1 } else { 0 }
  claim result == (swap_for returned true)

  before = copy easel.in_hand
  if not swap_for(portrait) { return false }
  history.record(before)
  true
}

// The portrait that's in hand goes on the shelf, or stays in hand if it can't be kept there.
pub fn swap_for(portrait: Portrait) -> Bool {
  // It's swapped exactly when both are saved, and the new one waits until the old one is safe.
  claim result == (saver.is_saved returned true and store.save returned true)
  claim before store.save(id, _) { id == portrait.id and saver.is_saved returned true }
  claim result or toasts.show called

  // A sheet from the shelf keeps the text that it has, so nothing is written over.
  claim before store.save(_, text) {
    text == old store.holdings.texts.get(portrait.id)
      or not old store.holdings.texts.has(portrait.id)
        and saved.encode(portrait.typewriter.sheet) returned text
  }

  text = store.holdings.texts.get(portrait.id) else saved.encode(portrait.typewriter.sheet)
  if not (saver.is_saved() and store.save(portrait.id, text)) {
    toasts.show(
      "Your sheet couldn’t be kept on the shelf, so you’re still on it. The browser has no room.",
      kind: :error,
      duration: 15s,
    )

    return false
  }

  easel.hold_saved(portrait)
  true
}

// Returns false, and removes nothing, if another tab has that portrait in hand.
pub fn remove(id: Str) -> Bool {
  loop {
    easel.catch_up()
    await news.wait_until_heard()
    if saver.is_current(id) { break }
  }

  if id == easel.in_hand.id or store.holdings.is_open(id) { return false }
  store.remove(id)
  history.clear()
  true
}
