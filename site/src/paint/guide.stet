// What helps with the typing and isn't part of the portrait: the picture in blue pencil under the
// player's rows, their scores in the margin, and the caret.
import browser
import ../rules/drawing { Format }
import ../rules/row { Typist }
import ../rules/sheet { Sheet }
import ../rules/typewriter { Typewriter }
import ./layout { Box }
import ./lettering { Font }
import ./basics { Pen, fill_box, paper_color, ribbon_color, serif }

pub fn paint_shades(pen: Pen, sheet: Sheet) {
  for number, row in sheet.rows {
    if row.typist == :machine { continue }
    for column, shade in row.shades {
      color = "rgb(58 134 208 / {0.04 + 0.075 * F64(shade)})"
      fill_box(pen, layout.cell(sheet.format, number, column).grown(-0.4), color)
    }
  }
}

pub fn paint_margins(pen: Pen, sheet: Sheet) {
  // Each row that counts has its own score beside it, and no other row has one.
  claim before paint_score(_, format, number, text, is_matched) {
    format == sheet.format
      and sheet.rows[number].counts()
      and text == "{sheet.rows[number].score().percent()}%"
      and is_matched == sheet.rows[number].is_matched()
  }

  claim every number, row in sheet.rows { not row.counts() or paint_score(number: number) called }

  for number, row in sheet.rows {
    paint_number(pen, sheet.format, number, row.typist)
    if not row.is_scored() { continue }
    score = row.score()
    paint_score(pen, sheet.format, number, "{score.percent()}%", score.is_perfect())
  }
}

fn paint_number(pen: Pen, format: Format, number: Size, typist: Typist) {
  pen.fill_style = if typist == :player { "#57504a" } else { "#c2b8a5" }
  write_beside(pen, format, number, layout.picture.left - 22.0, "normal", "{number + 1}")
}

fn paint_score(pen: Pen, format: Format, number: Size, text: Str, is_matched: Bool) {
  claim write_beside(_, format, number, _, _, text) called

  pen.fill_style = if is_matched { "#1f7a4d" } else { "#57504a" }
  write_beside(pen, format, number, -layout.picture.left + 54.0, "bold", text)
}

// The text is level with the row, and ends at `right`.
fn write_beside(pen: Pen, format: Format, number: Size, right: F64, weight: Str, text: Str) {
  first = layout.cell(format, number, 0)
  pen.text_baseline = :middle
  pen.text_align = :right
  pen.font = "{weight} {min(first.height * 0.8, 15.0)}px {serif}"
  pen.fill_text(text, right, first.top + first.height / 2.0)
}

// Marks the caret's row, and shows the word that's coming in the red half of the ribbon.
pub fn paint_caret(pen: Pen, font: Font, typewriter: Typewriter, preview: [u8], typed: Size) {
  (format, row, column) = (typewriter.sheet.format, typewriter.row, typewriter.column)
  start = layout.cell(format, row, column)
  letters = preview[..min(preview.size, format.columns - column)]
  fill_box(pen, Box { ..start, width: start.width * F64(letters.size) }, paper_color)
  font.write(pen, format, row, column, letters, "#dc8a7e")
  done = letters[..min(typed, letters.size)]
  font.write(pen, format, row, column, done, ribbon_color)

  caret = layout.cell(format, row, column + done.size)
  fill_box(pen, Box { ..caret, left: caret.left - 1.5, width: 3.0 }, ribbon_color)
  pen.stroke_style = ribbon_color
  pen.line_width = 1.2
  pen.stroke_rect(layout.paper.left + 20.0, start.top, layout.paper.width - 26.0, start.height)
}
