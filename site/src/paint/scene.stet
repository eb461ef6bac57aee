// Paints the whole stage.
import browser
import ../rules/sheet { Sheet }
import ../rules/typewriter { Typewriter }
import ./gallery
import ./guide
import ./layout { Box, Camera }
import ./lettering { Font }
import ./basics { Pen, faded, fill_box, paper_color, wash }

// The preview is penciled in at the caret, and the player has typed its first few letters.
pub data Scene { typewriter: Typewriter, preview: Text, typed: Size, camera: Camera }

// `pixels` is the width of the canvas, which is square.
pub fn paint(pen: Pen, scene: Scene, pixels: Int) {
  claim never uses wash except [paint_picture, paint_benchmark, paint_sheet]
  claim paint_sheet.calls.size == 1
  claim before paint_sheet(_, _, shown) { identical(shown, scene) }
  claim before paint_benchmark(_, _, sheet) { sheet == scene.typewriter.sheet }

  (camera, zoom) = (scene.camera, F64(pixels) / layout.stage_size)
  pen.reset()
  pen.scale(zoom, zoom)
  pen.translate(camera.origin().x, camera.origin().y)
  pen.scale(camera.scale(), camera.scale())

  font = Font()
  gallery.paint_room(pen)
  if camera.sees_neighbors() {
    hang(pen, -layout.frame_spacing, () => paint_picture(pen, scene.typewriter.sheet))
    hang(pen, layout.frame_spacing, () => paint_benchmark(pen, font, scene.typewriter.sheet))
  }

  hang(pen, 0.0, () => paint_sheet(pen, font, scene))
}

fn hang(pen: Pen, x: F64, paint_work: fn()) {
  pen.save()
  pen.translate(x, 0)
  gallery.paint_frame(pen)
  fill_box(pen, layout.paper, paper_color)
  paint_work()
  pen.restore()
}

// This makes the darkest shade 234, a little short of solid ink's 255. Even a row of M's lets some
// paper through, so solid shadows would be darker than the words beside them could ever look.
const gray_per_shade = 26

fn paint_picture(pen: Pen, sheet: Sheet) {
  grays = sheet.rows.flat_map(row => row.shades.map(shade => u8(shade * gray_per_shade)))
  wash(pen, layout.picture, grays, sheet.format.columns)
  gallery.paint_label(pen, sheet.title, "the picture")
}

// This is always as hazy as it gets, so that it gives few of its words away.
fn paint_benchmark(pen: Pen, font: Font, sheet: Sheet) {
  // The machine's likeness is its letters' doing too.
  claim never uses wash except [Font.write_rows]
  claim Font.write_rows.calls.size == 1
  claim before Font.write_rows(_, _, format, rows, _, fixed, _) {
    format == sheet.format and rows == sheet.rows.map(row => row.best.cells) and fixed.is_empty()
  }

  claim gallery.paint_label.calls.size == 1
  claim gallery.paint_label(_, "The machine’s", "error {sheet.score().lowest}") called

  font.write_rows(pen, sheet.format, sheet.rows.map(row => row.best.cells), layout.most_haze)
  gallery.paint_label(pen, "The machine’s", "error {sheet.score().lowest}")
}

fn paint_sheet(pen: Pen, font: Font, scene: Scene) {
  // Rule 6. From a quarter of the way back, the guide is gone, and the letters are the sheet's own.
  claim never uses wash except [Font.write_rows]
  claim if scene.camera.distance >= 0.25 {
    guide.paint_shades never called
      and guide.paint_margins never called
      and guide.paint_caret never called
  }

  claim Font.write_rows.calls.size == 1
  claim before Font.write_rows(_, _, format, rows, haze, _, _) {
    format == scene.typewriter.sheet.format
      and rows == scene.typewriter.sheet.rows.map(row => row.cells)
      and identical(haze, scene.camera.haze())
  }

  // Only the message has the second ink, and that's gone from a quarter of the way back too.
  claim before Font.write_rows(_, _, _, _, _, fixed, tint) {
    fixed == scene.typewriter.sheet.rows.map(row => row.fixed)
      and if scene.camera.distance >= 0.25 { tint == 0.0 }
  }

  claim gallery.paint_label.calls.size == 1
  claim gallery.paint_label(_, "Yours", "error {scene.typewriter.sheet.score().error}") called
  claim before guide.paint_margins(_, sheet) { sheet == scene.typewriter.sheet }

  (sheet, camera) = (scene.typewriter.sheet, scene.camera)
  gallery.paint_label(pen, "Yours", "error {sheet.score().error}")
  faded(pen, camera.guide_strength(), () => {
    guide.paint_shades(pen, sheet)
    guide.paint_margins(pen, sheet)
  })

  font.write_rows(
    pen,
    sheet.format,
    sheet.rows.map(row => row.cells),
    camera.haze(),
    fixed: sheet.rows.map(row => row.fixed),
    tint: camera.guide_strength(),
  )
  faded(
    pen,
    camera.guide_strength(),
    () => guide.paint_caret(pen, font, scene.typewriter, scene.preview, scene.typed),
  )
}

// The paper and its letters alone, on a new canvas that's fine enough to print.
pub fn print(sheet: Sheet) -> HTMLCanvasElement {
  claim before Font.write_rows(_, _, _, rows, _, fixed, tint) {
    rows == sheet.rows.map(row => row.cells)
      and fixed == sheet.rows.map(row => row.fixed)
      and tint == 1.0
  }

  zoom = 2.5
  canvas = document.create_element("canvas")
  canvas.width = layout.paper.width * zoom
  canvas.height = layout.paper.height * zoom
  pen = canvas.get_context("2d") else panic("a new canvas has a 2D context")
  pen.scale(zoom, zoom)
  pen.translate(-layout.paper.left, -layout.paper.top)
  fill_box(pen, layout.paper, paper_color)
  Font().write_rows(
    pen,
    sheet.format,
    sheet.rows.map(row => row.cells),
    0.0,
    fixed: sheet.rows.map(row => row.fixed),
    tint: 1.0,
  )
  canvas
}

// The size of a likeness on the shelf, in pixels.
pub const likeness = Box.centered(200.0, 240.0)

// The sheet as it looks from across the room, which is its letters' doing alone.
pub fn paint_likeness(pen: Pen, sheet: Sheet) {
  claim never uses wash except [Font.write_rows]
  claim Font.write_rows.calls.size == 1
  claim before Font.write_rows(_, _, format, rows, _, fixed, _) {
    format == sheet.format and rows == sheet.rows.map(row => row.cells) and fixed.is_empty()
  }

  zoom = likeness.width / layout.picture.width
  pen.reset()
  pen.scale(zoom, zoom)
  pen.translate(-layout.picture.left, -layout.picture.top)
  fill_box(pen, layout.picture, paper_color)
  Font().write_rows(pen, sheet.format, sheet.rows.map(row => row.cells), layout.most_haze)
}
