// The portrait that's in hand, which is saved after each change.
import page
import storage
import extra/undo { History }
import widgets/toasts
import ../rules/face
import ../rules/saved
import ../rules/sheet { Sheet }
import ../rules/sitter { Sitter }
import ../rules/steps { Portrait }
import ../rules/typewriter { Typewriter }
import ./store

live other_tabs = storage.watch("", on.outside_change: catch_up())

pub var in_hand = saved_portrait()
pub var history = History<Portrait>.new(max_steps: 200)

// Whether the sheet has changes that there was no room to save.
var is_unsaved = false

pub live typewriter = @in_hand.typewriter
pub live sheet = @typewriter.sheet
pub live row = @typewriter.current()
pub live progress = @sheet.progress()

fn saved_portrait() -> Portrait {
  opened = store.holdings.open()
  Portrait { id: opened.id, typewriter: Typewriter(opened.sheet else first_sheet()) }
}

// Everyone begins with the same sitter, and only a few rows to type.
fn first_sheet() -> Sheet {
  sitter = Sitter.numbered(30)
  Sheet(sitter.title, face.draw(sitter), :portrait, :eyes)
}

// Takes in another tab's saves, even those that this tab missed while it was frozen. Undoing past
// them would erase its work. Returns whether the same portrait is still in hand.
pub fn catch_up() -> ignorable Bool {
  seen = copy store.holdings.texts.get(@in_hand.id)
  if not store.read_again() { return true }
  @history.clear()

  // If only the shelf has changed, any words that are waiting for room stay.
  var found = saved_portrait()
  is_same = found.id == @in_hand.id
  if is_same and store.holdings.texts.get(found.id) == seen { return true }
  found.typewriter.go_to(@typewriter.row, @typewriter.column)
  @in_hand = found
  @is_unsaved = false
  is_same
}

// Another tab has put a different portrait in hand, which this one hadn't yet shown.
pub data Swapped {}

pub fn change<E: Copy>(make_change: fn(edit Typewriter) fails E) fails E | Swapped {
  // Every change to the sheet is saved. Nothing else is, since that could erase another tab's work.
  claim (save called) == (steps.make returned true)

  // The change is tried once, on the newest sheet, unless that's not the portrait it was meant for.
  claim steps.make.calls.size == if catch_up returned false { 0 } else { 1 }
  claim before steps.make(_, _, _) { catch_up returned true }

  if not catch_up() { fail Swapped {} }
  if steps.make(edit @in_hand, edit @history, make_change) { save() }
}

// Returns false if the sheet in hand couldn't be kept, and so is still in hand.
pub fn start(new_sheet: Sheet) -> Bool {
  catch_up()
  take_up(Portrait { id: page.uuid(), typewriter: Typewriter(new_sheet) })
}

// Returns false if that portrait isn't now in hand. Another tab may have removed it, or opened it.
pub fn take_down(id: Str) -> Bool {
  catch_up()
  if id == @in_hand.id { return true }
  found = saved.decode(store.holdings.texts.get(id) else return false) else return false
  take_up(Portrait { id, typewriter: Typewriter(found) })
}

// Returns false, and removes nothing, if another tab has just put that portrait in hand.
pub fn remove(id: Str) -> Bool {
  catch_up()
  if id == @in_hand.id { return false }
  store.remove(id)
  @history.clear()
  true
}

// A change of portrait is one step for Undo.
fn take_up(portrait: Portrait) -> Bool {
  claim History<Portrait>.record.calls.size == if result { 1 } else { 0 }
  claim result == (swap_for returned true)

  before = copy @in_hand
  if not swap_for(portrait) { return false }
  @history.record(before)
  true
}

pub fn undo() {
  claim History<Portrait>.undo.calls.size == 1
  claim before History<Portrait>.undo(_, _) { catch_up called }
  claim (keep called) == (History<Portrait>.undo returned true)

  catch_up()
  var step = copy @in_hand
  if @history.undo(edit step) and not go_to(step) { @history.redo(edit step) }
}

pub fn redo() {
  claim History<Portrait>.redo.calls.size == 1
  claim before History<Portrait>.redo(_, _) { catch_up called }
  claim (keep called) == (History<Portrait>.redo returned true)

  catch_up()
  var step = copy @in_hand
  if @history.redo(edit step) and not go_to(step) { @history.undo(edit step) }
}

fn go_to(step: Portrait) -> Bool {
  if step.id != @in_hand.id { return swap_for(step) }
  @in_hand = step
  save()
  true
}

// The portrait that's in hand goes on the shelf, or stays in hand if it can't be kept there.
fn swap_for(portrait: Portrait) -> Bool {
  // It's swapped exactly when both are saved, and the new one waits until the old one is safe.
  claim result == (keep.calls.size == 2 and keep never returned false)
  claim before keep(kept) {
    keep never returned false and (keep never called or kept == portrait)
  }

  claim result or toasts.show called

  is_kept = keep(@in_hand)
  if is_kept { @is_unsaved = false }
  if not (is_kept and keep(portrait)) {
    toasts.show(
      "Your sheet couldn’t be kept on the shelf, so you’re still on it. The browser has no room.",
      kind: :error,
      duration: 15s,
    )

    return false
  }

  @in_hand = portrait
  true
}

fn save() { @is_unsaved = not keep(@in_hand) }

fn keep(portrait: Portrait) -> Bool {
  // A sheet is only ever saved under its own portrait's id.
  claim before store.save(id, text) {
    id == portrait.id and saved.encode(portrait.typewriter.sheet) returned text
  }

  claim result == (store.save returned true)

  store.save(portrait.id, saved.encode(portrait.typewriter.sheet))
}

task warn_while_unsaved {
  run while @is_unsaved
  restart on @sheet

  warning = "Your changes couldn't be saved on this device."
  while await toasts.show_with_button(warning, "Try again", kind: :error, duration: 0s) { retry() }
}

// Removing a portrait, in this tab or another, may make room.
task retry_after_removal {
  restart on store.holdings.texts.size

  if @is_unsaved { retry() }
}

action retry() {
  catch_up()
  if @is_unsaved { save() }
}
