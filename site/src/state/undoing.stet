// What Undo and Redo do. A step is either a change to the sheet, or a change of portrait.
import extra/undo { History }
import ../rules/steps { Portrait }
import ./easel
import ./history { Way }
import ./saver
import ./swaps

// Only a step to another portrait has to wait, for the one in hand to be saved.
pub action retrace(way: Way) {
  queue if running

  if not saver.is_saved() and history.leads_to_another(way, easel.in_hand) { await saver.save() }
  take_step(way)
}

fn take_step(way: Way) {
  // It's one step, of a history that another tab's save hasn't put out of date.
  claim if way == :back {
    History<Portrait>.undo.calls.size == 1
  } else {
    History<Portrait>.redo.calls.size == 1
  }

  claim before History<Portrait>.undo(_, _) { easel.catch_up called }
  claim before History<Portrait>.redo(_, _) { easel.catch_up called }

  // Each step is handed on to be saved.
  claim (easel.mark_due called or swaps.swap_for called)
    == if way == :back {
      History<Portrait>.undo returned true
    } else {
      History<Portrait>.redo returned true
    }

  easel.catch_up()
  var step = copy easel.in_hand
  if not history.move(way, edit step) { return }
  if step.id == easel.in_hand.id {
    easel.put_back(step)
  } else if not swaps.swap_for(step) {
    history.move(way.opposite(), edit step)
  }
}
