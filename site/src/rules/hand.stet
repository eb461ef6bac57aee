// What a tab has in hand, and what becomes of that when it finds that another tab has saved.
import json { Json }
import ./face
import ./holdings { Holdings }
import ./merge { has_changes, merged }
import ./saved
import ./sheet { Sheet }
import ./sitter { Sitter }
import ./steps { Portrait }
import ./typewriter { Typewriter }

// A change is due for the moment that it takes to hear of other tabs' saves. It waits if there's
// then no room. It waits apart, under a new id, once another tab has changed or removed its
// portrait.
pub type Saving = done | due | waiting | waiting_apart
Saving is Json

// `last_saved` is the sheet as it was when this tab last read or saved it.
pub data Hand { portrait: Portrait, last_saved: Sheet, saving: Saving = :done }

pub fn Hand.new(portrait: Portrait) -> Hand {
  Hand { portrait, last_saved: portrait.typewriter.sheet }
}

pub fn Hand.open(holdings: Holdings) -> Hand {
  opened = holdings.open()
  Hand(Portrait { id: opened.id, typewriter: Typewriter(opened.sheet else first_sheet()) })
}

// Everyone begins with the same sitter, and only a few rows to type.
fn first_sheet() -> Sheet {
  sitter = Sitter.numbered(30)
  Sheet(sitter.title, face.draw(sitter), :portrait, :eyes)
}

// What a page had in hand as it closed, if it hadn't had time to save that. `seen` is what had been
// saved for the portrait.
pub data Parting { id: Text, text: Text, seen: Text?, saving: Saving }
Parting is Json { is_saved = true }

pub fn Hand.resume(parting: Parting) -> Hand? {
  Hand {
    portrait: Portrait { id: parting.id, typewriter: Typewriter(try saved.decode(parting.text)) },
    last_saved: if parting.seen is some(text) { try saved.decode(text) } else { first_sheet() },
    saving: parting.saving,
  }
}

pub fn Hand.is_waiting(self) -> Bool { @saving is :waiting | :waiting_apart }

// What a tab finds as it takes in other tabs' saves.
pub type Finding =
  // Nothing that was saved touches the portrait in hand.
  | unchanged
  // The work that's waiting for room now has an id of its own.
  | set_apart
  // Another tab's sheet is now in hand.
  | updated(Due)
  // Another tab's portrait is now in hand.
  | swapped(Due)

// What became of a change that was due to be saved.
pub type Due = nothing_due | merged | refused

pub fn Finding.refuses_change(self) -> Bool { self is :updated(:refused) | :swapped(:refused) }

// `seen` is what was saved for this portrait when the tab last looked.
pub fn Hand.catch_up(edit self, seen: Text?, holdings: Holdings, spare_id: Text) -> Finding {
  spec stored = holdings.texts.get(old @portrait.id)

  // Nothing that another tab does takes away work that's waiting for room.
  claim if old @is_waiting() {
    @is_waiting() and identical(@portrait.typewriter, old @portrait.typewriter)
  }

  // It keeps its id only if saving it there would erase nothing new, and bring back nothing
  // removed.
  claim if old @is_waiting() {
    if stored == seen or stored is some(text) and saved.decode(text) == old @last_saved {
      identical(self, old self)
    } else {
      @portrait.id == spare_id and @saving == :waiting_apart
    }
  }

  // Changes that are due stay due, on top of what the other tab saved, or else they're refused.
  claim result.refuses_change() == (old @saving == :due and @saving != :due)
  claim if old @saving == :due and @saving == :due {
    if stored == seen {
      identical(self, old self)
    } else {
      @portrait.id == old @portrait.id
        and (if stored is some(text) { saved.decode(text) == @last_saved })
        and has_changes(@portrait.typewriter.sheet, old @last_saved, @last_saved)
        and has_changes(@portrait.typewriter.sheet, old @last_saved, old @portrait.typewriter.sheet)
    }
  }

  // The player is never left on another portrait unawares.
  claim (result is :swapped(_)) == (not old @is_waiting() and @portrait.id != old @portrait.id)

  now = holdings.texts.get(@portrait.id)
  if @is_waiting() { @go_on_waiting(seen, now, spare_id) } else { @follow(holdings, now == seen) }
}

fn Hand.go_on_waiting(edit self, seen: Text?, now: Text?, spare_id: Text) -> Finding {
  if now == seen or now is some(text) and saved.decode(text) == @last_saved { return :unchanged }
  @portrait.id = spare_id
  @saving = :waiting_apart
  :set_apart
}

// Takes up the portrait that the other tabs have in hand, with the caret where it was.
fn Hand.follow(edit self, holdings: Holdings, is_as_seen: Bool) -> Finding {
  // Opening a sheet is slow, so it's spared if only the shelf has changed.
  if is_as_seen and holdings.last_in_hand() == @portrait.id { return :unchanged }
  var theirs = Hand.open(holdings)
  is_same_portrait = theirs.portrait.id == @portrait.id
  if is_as_seen and is_same_portrait { return :unchanged }

  due = theirs.take_change_from(self)
  theirs.portrait.typewriter.go_to(@portrait.typewriter.row, @portrait.typewriter.column)
  self = theirs
  if is_same_portrait { :updated(due) } else { :swapped(due) }
}

// Puts the change that was due in the `earlier` hand on top of this one's sheet, unless they clash.
fn Hand.take_change_from(edit self, earlier: Hand) -> Due {
  if earlier.saving != :due { return :nothing_due }
  if earlier.portrait.id != @portrait.id { return :refused }
  ours = earlier.portrait.typewriter.sheet
  both = merged(earlier.last_saved, ours, @last_saved) else return :refused
  @portrait.typewriter = Typewriter(both)
  @saving = :due
  :merged
}
