// The sheet that's being worked on, which is saved after each change.
import storage
import extra/undo
import ../rules/face
import ../rules/saved { SavedSheet }
import ../rules/sheet { Sheet }
import ../rules/sitter { Sitter }
import ../rules/steps
import ../rules/typewriter { Typewriter }

live slot = storage.slot("sheet", SavedSheet { title: "", rows: [] }, on.outside_change: reload())

pub var typewriter = Typewriter(saved_sheet())
pub var history = undo.History<Typewriter>.new(max_steps: 200)

pub live sheet = @typewriter.sheet
pub live row = @typewriter.current()
pub live progress = @sheet.progress()

fn saved_sheet() -> Sheet { saved.restore(@slot.value) else first_sheet() }

// Everyone begins with the same sitter, and only a few rows to type.
fn first_sheet() -> Sheet {
  sitter = Sitter.numbered(30)
  Sheet(sitter.title, face.draw(sitter), :portrait, :eyes)
}

// Another tab has saved. Undoing from here would erase its work.
fn reload() {
  (row_number, column) = (@typewriter.row, @typewriter.column)
  @typewriter = Typewriter(saved_sheet())
  @typewriter.go_to(row_number, column)
  @history.clear()
}

// A tab that was frozen may have missed another's saves, and mustn't write over them.
fn catch_up() { @slot.read_again() }

pub fn change<E: Copy>(make_change: fn(edit Typewriter) fails E) fails E {
  // Every change to the sheet is saved. Nothing else is, since that could erase another tab's work.
  claim (save called) == (steps.make returned true)

  catch_up()
  if steps.make(edit @typewriter, edit @history, make_change) { save() }
}

pub fn start(new_sheet: Sheet) { change((edit it) => it = Typewriter(new_sheet)) }

pub fn undo() {
  catch_up()
  if @history.undo(edit @typewriter) { save() }
}

pub fn redo() {
  catch_up()
  if @history.redo(edit @typewriter) { save() }
}

fn save() { @slot.set(saved.save(@typewriter.sheet)) }
