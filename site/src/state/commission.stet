// The choices for the next portrait. They last until the page is reloaded, so that closing the
// dialog by mistake loses nothing.
import ../rules/drawing { Drawing, Format }
import ../rules/face
import ../rules/sheet { Share, Sheet }
import ../rules/sitter { Hair, Sitter }
import ./darkroom
import ./news
import ./seat
import ./sketchpad
import ./swaps
import ./viewpoint

pub data Subject { title: Text, drawing: Drawing }

pub table Source | title: Str {
  sitter         | "A sitter"
  sketch         | "Your sketch"
  photo          | "A photo"
}

pub var is_open = false
pub var source = Source.sitter
pub var format = Format.portrait
pub var share = Share.whole

pub var sitters: List<Subject> = []
pub var chosen_sitter = 0

pub live sitter = @sitters.get(@chosen_sitter)

live subject: Subject? = match @source {
  :sitter => @sitter
  :sketch => Subject { title: "Your Sketch", drawing: sketchpad.sketch }
  :photo => darkroom.print.map(drawing => Subject { title: "From a Photograph", drawing })
}

pub live can_begin = @subject is some(subject) and subject.drawing.shows_up(@format)

// The dialog has the sketch, which mustn't be saved until all that a crash took is back.
pub action open() {
  skip if running

  await news.wait_for_recovery()
  if @sitters.is_empty() { invite_sitters() }
  @is_open = true
}

pub fn close() {
  sketchpad.put_down_brush()
  @is_open = false
}

pub fn set_source(to: Source) { @source = to }

pub fn set_format(to: Format) { @format = to }

pub fn set_share(to: Share) { @share = to }

pub fn choose_sitter(at: Int) { @chosen_sitter = at }

// There is one with each kind of hair, and no two have the same title.
pub fn invite_sitters() {
  var invited = List<Sitter>()
  while invited.size < Hair.all.size {
    next = Sitter.numbered(Random.below(1_000_000))
    if invited.all(other => other.title != next.title and other.hair != next.hair) {
      invited.push(next)
    }
  }

  @sitters = invited.map(it => Subject { title: it.title, drawing: face.draw(it) })
  @chosen_sitter = 0
}

// The sheet that this replaces goes on the shelf.
pub action begin() {
  skip if running

  if not await swaps.start(close_with_sheet) { return }
  seat.sit_down()
  if @share == :nothing { viewpoint.walk_to(viewpoint.farthest) }
}

// There's no sheet if the player has closed the dialog already.
fn close_with_sheet() -> Sheet? {
  if not @is_open { return none }
  chosen = try @subject
  close()
  Sheet(chosen.title, chosen.drawing, @format, @share)
}
