// What helps with the typing and isn't part of the portrait: the picture in blue pencil under the
// player's rows, and their scores in the margin.
import browser
import ../rules/sheet { Sheet }
import ./layout { Box }
import ./basics { Pen, fill_box, serif }

pub fn paint_shades(pen: Pen, sheet: Sheet) {
  for number, row in sheet.rows {
    if row.typist == :machine { continue }
    for column, shade in row.shades {
      color = "rgb(58 134 208 / {0.04 + 0.075 * F64(shade)})"
      fill_box(pen, layout.cell(sheet.format, number, column).grown(-0.4), color)
    }
  }
}

pub fn paint_margins(pen: Pen, sheet: Sheet) {
  pen.text_baseline = :middle
  pen.text_align = :right
  for number, row in sheet.rows {
    first = layout.cell(sheet.format, number, 0)
    middle = first.top + first.height / 2.0
    size = min(first.height * 0.8, 15.0)
    pen.font = "{size}px {serif}"
    pen.fill_style = if row.typist == :player { "#57504a" } else { "#c2b8a5" }
    pen.fill_text("{number + 1}", first.left - 22.0, middle)
    if not row.is_scored() { continue }

    score = row.score()
    pen.font = "bold {size}px {serif}"
    pen.fill_style = if score.is_perfect() { "#1f7a4d" } else { "#57504a" }
    pen.fill_text("{score.percent()}%", -first.left + 54.0, middle)
  }
}
