// The portrait that's in hand. A change to it shows at once, and is marked as due for saver.stet to
// save. Before each change, the tab catches up with what other tabs have saved.
import page
import storage
import ../rules/hand { Finding, Hand, Parting }
import ../rules/merge
import ../rules/progress as progress_rules { Progress }
import ../rules/steps { Portrait }
import ../rules/typewriter { Typewriter }
import ./history
import ./news
import ./notices
import ./store

live other_tabs = storage.watch("", on.outside_change: catch_up())

pub var held = Hand.open(store.holdings)

// The rows that another tab has changed, until any keys that were pressed meanwhile have come in.
var unseen_rows = List<Size>()

pub live in_hand = @held.portrait
pub live typewriter = @in_hand.typewriter
pub live sheet = @typewriter.sheet
pub live row = @typewriter.current()
pub live progress = Progress(@sheet)

// Another tab has changed what a key was meant for, and this one hadn't yet shown that.
pub type Overtaken = swapped | row_changed

pub fn change<E: Copy>(make_change: fn(edit Typewriter) fails E) fails E | Overtaken {
  // Every change to the sheet is saved. Nothing else is, since that could erase another tab's work.
  claim (mark_due called) == (steps.make returned true)

  // The change is tried once, on the newest sheet, unless that's not what it was meant for.
  claim steps.make.calls.size == if catch_up returned some(_) { 0 } else { 1 }
  claim before steps.make(_, _, _) { catch_up returned none }

  if catch_up() is some(how) { fail how }
  if history.make_step(edit @held.portrait, make_change) { mark_due() }
}

// Puts the portrait in hand back as it was at another step of its history.
pub fn put_back(step: Portrait) {
  @held.portrait = step
  mark_due()
}

fn mark_due() {
  if @held.saving == :done { @held.saving = :due }
}

// There was no room to save the change that was due.
pub fn mark_waiting() {
  if @held.saving == :due { @held.saving = :waiting }
}

// Puts this portrait in hand, with nothing left to save.
pub fn hold_saved(portrait: Portrait) { @held = Hand(portrait) }

// Puts in hand what an earlier page had no time to save, as if this tab had made that change.
pub fn resume(parting: Parting) {
  @held = Hand.resume(parting) else return
  follow_store(parting.seen)
}

// Takes in another tab's saves, even those that this tab missed while it was frozen. Undoing past
// them would erase its work. Returns none if the player has seen the portrait and the caret's row.
pub fn catch_up() -> ignorable Overtaken? {
  seen = copy store.holdings.texts.get(@in_hand.id)
  var finding = Finding.unchanged
  if store.read_again() {
    before = copy @sheet
    history.clear()
    finding = follow_store(seen)
    @unseen_rows += merge.changed_rows(before, @sheet)
  }

  overtaken(finding, @unseen_rows.has(@typewriter.row))
}

// Work that's been set apart is another portrait too, but it looks the same, so that alone refuses
// no key.
table overtaken(finding: Finding, is_row_unseen: Bool) -> Overtaken? {
  :swapped(_) | _     => :swapped
  :set_apart  | true  => :swapped
  _           | true  => :row_changed
  _           | false => none
}

fn follow_store(seen: Text?) -> ignorable Finding {
  // No change is dropped in silence.
  claim Hand.catch_up returned result
  claim not result.refuses_change() or notices.notice is not none

  finding = @held.catch_up(seen, store.holdings, page.uuid())
  if finding.refuses_change() { notices.tell_of_refused_change() }
  finding
}

task show_changed_rows {
  restart on @unseen_rows

  if @unseen_rows.is_empty() { return }
  await news.wait_until_heard()
  @unseen_rows.clear()
}
