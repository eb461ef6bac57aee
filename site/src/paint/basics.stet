// Small things that all of the painting uses.
import browser
import ./layout { Box }

pub type Pen = CanvasRenderingContext2D

pub const paper_color = "#f8f2e4"
pub const ink_color = "#1c1917"
pub const ribbon_color = "#c0271a"
pub const serif = "Georgia, 'Liberation Serif', serif"

// The message's ink is violet at a tint of 1, and the same as any other at 0.
pub fn message_color(tint: F64) -> Text {
  "rgb({28.0 + 98.0 * tint} {25.0 + 9.0 * tint} {23.0 + 207.0 * tint})"
}

pub fn fill_box(pen: Pen, box: Box, color: Str) {
  pen.fill_style = color
  pen.fill_rect(box.left, box.top, box.width, box.height)
}

pub fn faded(pen: Pen, strength: F64, paint: fn()) {
  if strength <= 0.0 { return }
  pen.save()
  pen.global_alpha = strength
  paint()
  pen.restore()
}

// Stretches a grid of tones over the box, as ink on whatever is there. 255 is solid ink.
pub fn wash(pen: Pen, box: Box, tones: [u8], columns: Size) {
  rows = tones.size / columns
  pixels = tones.flat_map(tone => [u8(28), 25, 23, tone])
  grid = OffscreenCanvas(columns, rows)
  grid_pen = grid.get_context("2d") else return
  grid_pen.put_image_data(ImageData(Uint8ClampedArray(pixels), columns, sh: rows), 0, 0)
  pen.image_smoothing_quality = :high
  pen.draw_image(grid, box.left, box.top, box.width, box.height)
}
