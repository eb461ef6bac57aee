// Paints rows of letters, sharply or as they look from far away.
import browser
import ../rules/drawing { Format }
import ../rules/ink { darkness, space }
import ./layout
import ./basics { Pen, faded, ink_color, message_color, wash }
import ./typeface

// The browser's own form of the glyphs, which is made once for each picture.
pub type Font { paths: List<Path2D> }

pub fn Font.new() -> Font {
  Font { paths: typeface.glyphs.map(glyph => Path2D(glyph.path)) }
}

// A letter that's in `fixed` too is the message's, and has its ink at this tint.
pub fn Font.write(
  self,
  pen: Pen,
  format: Format,
  row: Int,
  column: Int,
  letters: [u8],
  color: Str,
  fixed: [u8] = [],
  tint: F64 = 0.0,
) {
  first = layout.cell(format, row, column)
  pen.save()
  pen.translate(first.left, first.top)
  pen.scale(first.width / typeface.cell_width, first.height / typeface.cell_height)
  pen.stroke_style = color
  pen.line_cap = :round
  pen.line_join = :round
  for at, letter in letters {
    // The ink changes only where a message word begins or ends.
    if fixed.get(at) is some(mark) and (at == 0 or (mark == space) != (fixed[at - 1] == space)) {
      pen.stroke_style = if mark == space { color } else { message_color(tint) }
    }

    if typeface.glyph_number(letter) is some(number) {
      pen.line_width = typeface.glyphs[number].pen_width
      pen.stroke(@paths[number])
    }

    pen.translate(typeface.cell_width, 0)
  }

  pen.restore()
}

// With some haze, each letter melts into a smudge of its own darkness. This is never given the
// picture, so whatever likeness appears is the letters' doing.
pub fn Font.write_rows(
  self,
  pen: Pen,
  format: Format,
  rows: [List<u8>],
  haze: F64,
  fixed: [List<u8>] = [],
  tint: F64 = 0.0,
) {
  claim before Font.write(_, _, _, number, column, letters, _, marks, strength) {
    letters == rows[number]
      and column == 0
      and marks == (fixed.get(number) else [])
      and identical(strength, tint)
  }

  claim before wash(_, _, grays, columns) {
    grays == rows.flat_map(smudged) and columns == format.columns
  }

  faded(pen, 1.0 - haze, () => {
    for number, cells in rows {
      @write(pen, format, number, 0, cells, ink_color, fixed: fixed.get(number) else [], tint: tint)
    }
  })

  faded(pen, haze, () => wash(pen, layout.picture, rows.flat_map(smudged), format.columns))
}

// Each cell's gray runs a little into its neighbors', as it does to the eye.
fn smudged(cells: [u8]) -> List<u8> {
  claim result.size == cells.size

  // Half of a smudge is its own letter's darkness, and a quarter is each neighbor's. 255 is an M's.
  claim every column in 1..cells.size - 1 {
    result[column]
      == (darkness(cells[column - 1]) + 2 * darkness(cells[column]) + darkness(cells[column + 1]))
        * 255 / 36
  }

  // At the ends of a row, the letter stands in for the neighbor that it lacks.
  spec last = cells.size - 1
  claim if last > 0 {
    result[0] == (3 * darkness(cells[0]) + darkness(cells[1])) * 255 / 36
      and result[last] == (3 * darkness(cells[last]) + darkness(cells[last - 1])) * 255 / 36
  }

  // No smudge comes from nowhere, and no letter melts away.
  claim every column, gray in result {
    (gray == 0) == every near in max(column - 1, 0)..min(column + 2, cells.size) {
      darkness(cells[near]) == 0
    }
  }

  List.filled_by(cells.size, column => {
    left = darkness(cells[max(column - 1, 0)])
    right = darkness(cells[min(column + 1, cells.size - 1)])
    u8((left + 2 * darkness(cells[column]) + right) * 255 / (4 * ink.darkest))
  })
}
