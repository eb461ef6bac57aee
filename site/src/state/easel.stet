// The portrait that's in hand, which is saved after each change.
import page
import storage
import widgets/toasts
import ../rules/hand { Finding, Hand, Parting }
import ../rules/merge
import ../rules/saved
import ../rules/steps { Portrait }
import ../rules/typewriter { Typewriter }
import ./history
import ./news
import ./store

live other_tabs = storage.watch("", on.outside_change: catch_up())

var held = Hand.open(store.holdings)

// The rows that another tab has changed, until any keys that were pressed meanwhile have come in.
var unseen_rows = List<Size>()

// What became of the player's changes, until that's been said.
var notice: Text? = none

pub live in_hand = @held.portrait
pub live typewriter = @in_hand.typewriter
pub live sheet = @typewriter.sheet
pub live row = @typewriter.current()
pub live progress = @sheet.progress()

// Another tab has changed what a key was meant for, and this one hadn't yet shown that.
pub type Overtaken = swapped | row_changed

// Takes in another tab's saves, even those that this tab missed while it was frozen. Undoing past
// them would erase its work. Returns none if the player has seen the portrait and the caret's row.
pub fn catch_up() -> ignorable Overtaken? {
  seen = copy store.holdings.texts.get(@in_hand.id)
  var finding = Finding.unchanged
  if store.read_again() {
    before = copy @sheet
    history.clear()
    finding = follow_store(seen)
    @unseen_rows += merge.changed_rows(before, @sheet)
  }

  overtaken(finding, @unseen_rows.has(@typewriter.row))
}

// Work that's been set apart is another portrait too, but it looks the same, so that alone refuses
// no key.
table overtaken(finding: Finding, is_row_unseen: Bool) -> Overtaken? {
  :swapped(_) | _     => :swapped
  :set_apart  | true  => :swapped
  _           | true  => :row_changed
  _           | false => none
}

fn follow_store(seen: Text?) -> ignorable Finding {
  // No change is dropped in silence.
  claim Hand.catch_up returned result
  claim not result.refuses_change() or @notice is not none

  finding = @held.catch_up(seen, store.holdings, page.uuid())
  if finding.refuses_change() {
    @notice = "Your last change was refused, since it clashes with work that was saved first, in "
      + "another tab or before a crash."
  }

  finding
}

task show_changed_rows {
  restart on @unseen_rows

  if @unseen_rows.is_empty() { return }
  await news.wait_until_heard()
  @unseen_rows.clear()
}

pub fn change<E: Copy>(make_change: fn(edit Typewriter) fails E) fails E | Overtaken {
  // Every change to the sheet is saved. Nothing else is, since that could erase another tab's work.
  claim (save called) == (steps.make returned true)

  // The change is tried once, on the newest sheet, unless that's not what it was meant for.
  claim steps.make.calls.size == if catch_up returned some(_) { 0 } else { 1 }
  claim before steps.make(_, _, _) { catch_up returned none }

  if catch_up() is some(how) { fail how }
  if history.make_step(edit @held.portrait, make_change) { save() }
}

// Puts the portrait in hand back as it was at another step of its history.
pub fn put_back(step: Portrait) {
  @held.portrait = step
  save()
}

// Takes up a portrait that has just been saved.
pub fn hold(portrait: Portrait) { @held = Hand(portrait) }

// Whether this tab knows all that's been saved for that portrait.
pub fn is_current(id: Str) -> Bool { news.has_recovered() and store.is_as_read(id) }

pub fn is_kept() -> Bool {
  news.has_recovered() and @held.saving == :done and store.holdings.texts.has(@in_hand.id)
}

fn save() {
  if @held.saving == :done { @held.saving = :due }
}

task keep_each_change {
  run while @held.saving != :done
  restart on @sheet

  keep_soon()
}

action keep_soon() {
  restart if running

  await keep()
}

// Saves the portrait in hand, if that's needed and there's room.
pub fn keep() {
  loop {
    catch_up()
    if is_kept() or await write(copy @held) { return }
  }
}

// Returns false, and does nothing, if this tab or another has changed the portrait meanwhile.
fn write(meant: Hand) -> Bool {
  // A sheet is only ever saved under its own portrait's id.
  claim before store.save(id, text) {
    id == meant.portrait.id and saved.encode(meant.portrait.typewriter.sheet) returned text
  }

  // The slow work comes before the wait, and the check after it, so that the save follows at once.
  claim before store.save(id, _) {
    after saved.encode(_) returned _ { news.wait_until_heard called }
      and after news.wait_until_heard returned _ { store.is_as_read(id) returned true }
  }

  claim result == (store.save called)
  claim (mark_saved called) == (store.save returned true)

  (id, text) = (meant.portrait.id, saved.encode(meant.portrait.typewriter.sheet))
  await news.wait_until_heard()
  if @held != meant or not is_current(id) { return false }
  if store.save(id, text) { mark_saved() } else if @held.saving == :due { @held.saving = :waiting }
  true
}

// A page that's closing can't wait to hear of other tabs' saves, so it can't save. The next page to
// open does that for it, unless Back brings this one back first.
task hand_over_on_leaving {
  loop {
    await Window.wait_for(["pagehide"])
    if not keep_soon.running { continue }
    (id, text) = (copy @in_hand.id, saved.encode(@sheet))
    store.swap_parting(Parting {
      id,
      text,
      seen: store.holdings.texts.get(id),
      saving: @held.saving,
    })

    await Window.wait_for(["pageshow"])
    store.swap_parting(none)
  }
}

task take_over_on_opening {
  parting = store.swap_parting(none) else return
  @held = Hand.resume(parting) else return
  follow_store(parting.seen)
}

fn mark_saved() {
  if @held.saving == :waiting_apart {
    @notice = "Another tab changed or removed {@sheet.title} while your changes were waiting, so "
      + "your sheet has been saved as a separate portrait."
  }

  @held = Hand(@in_hand)
}

task warn_while_unsaved {
  run while @held.is_waiting()
  restart on @sheet

  warning = "Your changes couldn't be saved on this device."
  while await toasts.show_with_button(warning, "Try again", kind: :error, duration: 0s) {
    keep_soon()
  }
}

task give_notice {
  restart on @notice

  text = copy @notice else return
  _ = await toasts.show_with_button(text, "OK", kind: :warning, duration: 0s)
  @notice = none
}

var portraits_counted = 0

// Removing a portrait, in this tab or another, may make room. Starting one can't, and a save would
// take the other tab off it.
task retry_after_removal {
  restart on store.holdings.texts.size

  is_fewer = store.holdings.texts.size < @portraits_counted
  @portraits_counted = store.holdings.texts.size
  if is_fewer and @held.is_waiting() { keep_soon() }
}
