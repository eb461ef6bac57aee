// The steps that Undo and Redo go through. Each is a whole portrait, as it then was.
import extra/undo { History }
import ../rules/steps { Portrait }
import ../rules/typewriter { Typewriter }

var history = History<Portrait>.new(max_steps: 200)

pub live can_undo = @history.can_undo()
pub live can_redo = @history.can_redo()

// Returns whether the sheet changed, and so whether there's a new step.
pub fn make_step<E: Copy>(edit portrait: Portrait, change: fn(edit Typewriter) fails E) -> Bool
    fails E {
  steps.make(edit portrait, edit @history, change)
}

pub fn record(take before: Portrait) { @history.record(before) }

pub fn clear() { @history.clear() }

pub type Way = back | forward

pub fn Way.opposite(self) -> Way {
  if self == :back { :forward } else { :back }
}

// Turns the portrait into the next step that way. Returns false if there's none.
pub fn move(way: Way, edit portrait: Portrait) -> ignorable Bool {
  move_in(edit @history, way, edit portrait)
}

pub fn leads_to_another(way: Way, from: Portrait) -> Bool {
  var trial = copy @history, step = copy from
  move_in(edit trial, way, edit step) and step.id != from.id
}

fn move_in(edit history: History<Portrait>, way: Way, edit portrait: Portrait) -> Bool {
  if way == :back { history.undo(edit portrait) } else { history.redo(edit portrait) }
}
