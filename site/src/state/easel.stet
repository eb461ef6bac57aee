// The sheet that's being worked on, which is saved after each change.
import json
import storage
import extra/undo { History }
import ../rules/face
import ../rules/saved { SavedSheet }
import ../rules/sheet { Sheet }
import ../rules/sitter { Sitter }
import ../rules/steps
import ../rules/typewriter { Typewriter }

const key = "sheet"

live slot = storage.slot(
  key,
  SavedSheet { title: "", rows: [] },
  area: :unsent,
  on.outside_change: catch_up(),
)

// What was stored when this tab last read or saved the sheet.
var last_seen = stored_text()

pub var typewriter = Typewriter(saved_sheet())
pub var history = History<Typewriter>.new(max_steps: 200)

pub live sheet = @typewriter.sheet
pub live row = @typewriter.current()
pub live progress = @sheet.progress()

// Earlier versions of the page saved the sheet in :local.
fn stored_text() -> Text? { Storage.get(:unsent, key) else Storage.get(:local, key) }

fn saved_sheet() -> Sheet {
  found = json.try_decode<SavedSheet>(@last_seen else "") else return first_sheet()
  saved.restore(found) else first_sheet()
}

// Everyone begins with the same sitter, and only a few rows to type.
fn first_sheet() -> Sheet {
  sitter = Sitter.numbered(30)
  Sheet(sitter.title, face.draw(sitter), :portrait, :eyes)
}

// Takes in another tab's save, even one that this tab missed while it was frozen. Undoing past that
// would erase its work. The slot's read_again would do, but it runs a handler, and the prover then
// takes no claim about the calls that a key makes.
fn catch_up() {
  stored = stored_text()
  if stored == @last_seen { return }
  @last_seen = stored
  (row_number, column) = (@typewriter.row, @typewriter.column)
  @typewriter = Typewriter(saved_sheet())
  @typewriter.go_to(row_number, column)
  @history.clear()
}

pub fn change<E: Copy>(make_change: fn(edit Typewriter) fails E) fails E {
  // Every change to the sheet is saved. Nothing else is, since that could erase another tab's work.
  claim (save called) == (steps.make returned true)

  // The change is tried once, and on the newest sheet.
  claim steps.make.calls.size == 1
  claim before steps.make(_, _, _) { catch_up called }

  catch_up()
  if steps.make(edit @typewriter, edit @history, make_change) { save() }
}

pub fn start(new_sheet: Sheet) { change((edit it) => it = Typewriter(new_sheet)) }

pub fn undo() {
  claim History<Typewriter>.undo.calls.size == 1
  claim before History<Typewriter>.undo(_, _) { catch_up called }
  claim (save called) == (History<Typewriter>.undo returned true)

  catch_up()
  if @history.undo(edit @typewriter) { save() }
}

pub fn redo() {
  claim History<Typewriter>.redo.calls.size == 1
  claim before History<Typewriter>.redo(_, _) { catch_up called }
  claim (save called) == (History<Typewriter>.redo returned true)

  catch_up()
  if @history.redo(edit @typewriter) { save() }
}

fn save() {
  @slot.set(saved.save(@typewriter.sheet))
  @last_seen = stored_text()
}
