// The player's own sketch, which is saved after each stroke, and the brush that's in their hand.
import storage
import extra/undo
import ../rules/drawing { Drawing }
import ../rules/point { Point }
import ../rules/saved_sketch { SavedSketch }

// Even the finest is as wide as a cell or two, since words can't follow anything thinner.
pub table Brush | title: Str | radius: F64 {
  fine          | "Fine"     | 4.0
  medium        | "Medium"   | 9.0
  broad         | "Broad"    | 22.0
}

pub table Paint | title: Str | darkness: F64 {
  black         | "Black"    | 1.0
  dark          | "Dark"     | 0.7
  gray          | "Gray"     | 0.45
  light         | "Light"    | 0.22
  eraser        | "Eraser"   | 0.0
}

// Only the pointer that began a stroke can go on with it, so a second finger draws no stray line.
data Stroke { pointer: Int, end: Point }

// The keys draw as a pointer of their own, whose number no browser gives out.
const keyboard = -2
const key_step = 6.0

live slot =
  storage.slot("sketch", SavedSketch { grays: "" }, area: :unsent, on.outside_change: reload())

pub var sketch = stored_sketch()
pub var history = undo.History<Drawing>.new(max_steps: 50)
pub var brush = Brush.medium
pub var paint = Paint.black
var stroke: Stroke? = none

// Where the keys have moved the brush to.
pub var cursor = Point { x: F64(drawing.width) / 2.0, y: F64(drawing.height) / 2.0 }

fn stored_sketch() -> Drawing { saved_sketch.restore(@slot.value) else Drawing.blank() }

// Another tab has saved. Undoing from here would erase its work.
fn reload() {
  @sketch = stored_sketch()
  @history.clear()
}

fn save() { @slot.set(saved_sketch.save(@sketch)) }

// A tab that was frozen may have missed another's saves, and mustn't write over them.
fn catch_up() { @slot.read_again() }

pub fn set_brush(to: Brush) { @brush = to }

pub fn set_paint(to: Paint) { @paint = to }

pub fn press(pointer: Int, at: Point) {
  if @stroke is some(stroke) and stroke.pointer != pointer { return }
  catch_up()
  @history.record(@sketch)
  @stroke = Stroke { pointer, end: at }
  drag(pointer, at)
}

pub fn drag(pointer: Int, to: Point) {
  last = @stroke else return
  if last.pointer != pointer { return }
  @sketch.stroke(last.end, to, @brush.radius, @paint.darkness)
  @stroke = Stroke { pointer, end: to }
}

pub fn lift(pointer: Int) {
  if @stroke?.pointer == pointer { put_down_brush() }
}

pub fn move_cursor(across: F64, down: F64, is_drawing: Bool) {
  if is_drawing and @stroke is none { press(keyboard, @cursor) }
  if not is_drawing { lift_cursor() }
  @cursor = Point {
    x: (@cursor.x + across * key_step).clamp(0.0, F64(drawing.width)),
    y: (@cursor.y + down * key_step).clamp(0.0, F64(drawing.height)),
  }

  drag(keyboard, @cursor)
}

pub fn dab_at_cursor() {
  press(keyboard, @cursor)
  lift_cursor()
}

pub fn lift_cursor() { lift(keyboard) }

pub fn put_down_brush() {
  if @stroke.take() is not none { save() }
}

pub fn start_from(start: Drawing) {
  catch_up()
  @history.change(edit @sketch, it => it = start)
  save()
}

pub fn undo() {
  catch_up()
  if @history.undo(edit @sketch) { save() }
}
