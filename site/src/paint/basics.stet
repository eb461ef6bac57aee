// Small things that all of the painting uses.
import browser
import ./layout { Box }

pub type Pen = CanvasRenderingContext2D

data Rgb { red: u8, green: u8, blue: u8 }

const black_ink = Rgb { red: 28, green: 25, blue: 23 }
const violet_ink = Rgb { red: 126, green: 34, blue: 230 }

pub const paper_color = "#f8f2e4"
pub const ink_color: Text = "rgb({black_ink.red} {black_ink.green} {black_ink.blue})"
pub const ribbon_color = "#c0271a"
pub const serif = "Georgia, 'Liberation Serif', serif"

// The message's ink is violet at a tint of 1, and the same as any other at 0.
pub fn message_color(tint: F64) -> Text {
  red = blend(black_ink.red, violet_ink.red, tint)
  green = blend(black_ink.green, violet_ink.green, tint)
  blue = blend(black_ink.blue, violet_ink.blue, tint)
  "rgb({red} {green} {blue})"
}

fn blend(from: u8, to: u8, share: F64) -> F64 { F64(from) + (F64(to) - F64(from)) * share }

pub fn fill_box(pen: Pen, box: Box, color: Str) {
  pen.fill_style = color
  pen.fill_rect(box.left, box.top, box.width, box.height)
}

pub fn faded(pen: Pen, strength: F64, paint: fn()) {
  if strength <= 0.0 { return }
  pen.save()
  pen.global_alpha = strength
  paint()
  pen.restore()
}

// Stretches a grid of grays over the box, as ink on whatever is there. 255 is solid ink.
pub fn wash(pen: Pen, box: Box, grays: [u8], columns: Size) {
  rows = grays.size / columns
  pixels = grays.flat_map(gray => [black_ink.red, black_ink.green, black_ink.blue, gray])
  grid = OffscreenCanvas(columns, rows)
  grid_pen = grid.get_context("2d") else return
  grid_pen.put_image_data(ImageData(Uint8ClampedArray(pixels), columns, sh: rows), 0, 0)
  pen.image_smoothing_quality = :high
  pen.draw_image(grid, box.left, box.top, box.width, box.height)
}
