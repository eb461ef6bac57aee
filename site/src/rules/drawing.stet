// A gray drawing, which is what a sitter, a sketch and a photo all come to. It's much finer than
// the sheet, and is boiled down to one shade for each cell.
import ./ink { Shade, darkest }
import ./point { Point }

pub const width = 180
pub const height = 216

// A cell is three units wide and four high, so each of these has the shape of the drawing.
pub table Format | title: Str  | columns: Size | rows: Size {
  miniature      | "Miniature" | 30            | 27
  portrait       | "Portrait"  | 40            | 36
  grand          | "Grand"     | 60            | 54
}

// The grays go row by row, from 0 for white to 255 for black.
pub type Drawing { pub readonly grays: List<u8> }
  claim @grays.size == width * height

pub fn Drawing.blank() -> Drawing { Drawing { grays: List.filled(width * height, u8(0)) } }

pub fn Drawing.from_grays(take grays: List<u8>) -> Drawing? {
  if grays.size != width * height { return none }
  Drawing { grays }
}

// `darkness_at` is given a pixel's column and row, and answers from 0 to 1.
pub fn Drawing.of(darkness_at: fn(Int, Int) -> F64) -> Drawing {
  Drawing {
    grays: List.filled_by(width * height, at => to_gray(darkness_at(at % width, at / width))),
  }
}

fn to_gray(darkness: F64) -> u8 { u8((darkness * 255.0).round().to_int_clamped(0, 255)) }

// Paints a line with round ends, whose edge fades over a pixel or two. It may run off the drawing.
pub fn Drawing.stroke(edit self, from: Point, to: Point, radius: F64, darkness: F64) {
  reach = radius + 1.0
  left = (min(from.x, to.x) - reach).to_int_clamped(0, width)
  right = (max(from.x, to.x) + reach + 1.0).to_int_clamped(0, width)
  top = (min(from.y, to.y) - reach).to_int_clamped(0, height)
  bottom = (max(from.y, to.y) + reach + 1.0).to_int_clamped(0, height)
  for y in top..bottom {
    for x in left..right {
      pixel = Point { x: F64(x) + 0.5, y: F64(y) + 0.5 }
      cover = ((reach - pixel.distance_to_segment(from, to)) / 2.0).clamp(0.0, 1.0)
      under = F64(@grays[y * width + x]) / 255.0
      @grays[y * width + x] = to_gray(under + (darkness - under) * cover)
    }
  }
}

// Whether any cell would have a shade, and so anything to type.
pub fn Drawing.shows_up(self, format: Format) -> Bool {
  @shades(format).any(row => row.any(shade => shade > 0))
}

// The picture that's to be typed, as a list of rows.
pub fn Drawing.shades(self, format: Format) -> List<List<Shade>> {
  claim result.size == format.rows and every row in result { row.size == format.columns }

  List.filled_by(
    format.rows,
    row => List.filled_by(format.columns, column => @shade_of_cell(format, column, row)),
  )
}

fn Drawing.shade_of_cell(self, format: Format, column: Int, row: Int) -> Shade {
  var total = 0, count = 0
  for y in row * height / format.rows..(row + 1) * height / format.rows {
    for x in column * width / format.columns..(column + 1) * width / format.columns {
      total += @grays[y * width + x]
      count += 1
    }
  }

  // This is the average, on the letters' scale, rounded to the nearest shade.
  (2 * total * darkest + 255 * count) / (2 * 255 * count)
}
