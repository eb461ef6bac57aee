// The sheet that's being worked on.
import ../rules/face
import ../rules/sheet { Sheet }
import ../rules/sitter { Sitter }

pub var sheet = first_sheet()

// Everyone begins with the same sitter, and only a few rows to type.
fn first_sheet() -> Sheet {
  sitter = Sitter.numbered(30)
  Sheet(sitter.title, face.draw(sitter), :portrait, :eyes)
}
