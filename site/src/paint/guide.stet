// What helps with the typing and isn't part of the portrait: the picture in blue pencil under the
// player's rows, their scores in the margin, and the caret.
import browser
import ../rules/sheet { Sheet }
import ../rules/typewriter { Typewriter }
import ./layout { Box }
import ./lettering { Font }
import ./basics { Pen, fill_box, paper_color, ribbon_color, serif }

pub fn paint_shades(pen: Pen, sheet: Sheet) {
  for number, row in sheet.rows {
    if row.typist == :machine { continue }
    for column, shade in row.shades {
      color = "rgb(58 134 208 / {0.04 + 0.075 * F64(shade)})"
      fill_box(pen, layout.cell(sheet.format, number, column).grown(-0.4), color)
    }
  }
}

pub fn paint_margins(pen: Pen, sheet: Sheet) {
  pen.text_baseline = :middle
  pen.text_align = :right
  for number, row in sheet.rows {
    first = layout.cell(sheet.format, number, 0)
    middle = first.top + first.height / 2.0
    size = min(first.height * 0.8, 15.0)
    pen.font = "{size}px {serif}"
    pen.fill_style = if row.typist == :player { "#57504a" } else { "#c2b8a5" }
    pen.fill_text("{number + 1}", first.left - 22.0, middle)
    if not row.is_scored() { continue }

    score = row.score()
    pen.font = "bold {size}px {serif}"
    pen.fill_style = if score.is_perfect() { "#1f7a4d" } else { "#57504a" }
    pen.fill_text("{score.percent()}%", -first.left + 54.0, middle)
  }
}

// Marks the caret's row, and shows the word that's coming in the red half of the ribbon.
pub fn paint_caret(pen: Pen, font: Font, typewriter: Typewriter, preview: [u8], typed: Size) {
  (format, row, column) = (typewriter.sheet.format, typewriter.row, typewriter.column)
  start = layout.cell(format, row, column)
  letters = preview[..min(preview.size, format.columns - column)]
  fill_box(pen, Box { ..start, width: start.width * F64(letters.size) }, paper_color)
  font.write(pen, format, row, column, letters, "#dc8a7e")
  done = letters[..min(typed, letters.size)]
  font.write(pen, format, row, column, done, ribbon_color)

  caret = layout.cell(format, row, column + done.size)
  fill_box(pen, Box { ..caret, left: caret.left - 1.5, width: 3.0 }, ribbon_color)
  pen.stroke_style = ribbon_color
  pen.line_width = 1.2
  pen.stroke_rect(layout.paper.left + 20.0, start.top, layout.paper.width - 26.0, start.height)
}
