// Paints the whole stage.
import browser
import ../rules/sheet { Sheet }
import ./guide
import ./layout { Box, Camera }
import ./lettering { Font }
import ./pen { Pen, fill, paper_color }

pub data Scene { sheet: Sheet, camera: Camera }

// `pixels` is the width of the canvas, which is square.
pub fn paint(pen: Pen, scene: Scene, pixels: Int) {
  (camera, zoom) = (scene.camera, F64(pixels) / layout.stage_size)
  pen.reset()
  pen.scale(zoom, zoom)
  pen.translate(camera.origin().x, camera.origin().y)
  pen.scale(camera.scale(), camera.scale())

  fill(pen, Box.centered(4000.0, 4000.0), "#24423b")
  paint_sheet(pen, Font(), scene)
}

fn paint_sheet(pen: Pen, font: Font, scene: Scene) {
  sheet = scene.sheet
  fill(pen, layout.paper, paper_color)
  if scene.camera.guide_strength() > 0.0 {
    pen.global_alpha = scene.camera.guide_strength()
    guide.paint_shades(pen, sheet)
    guide.paint_margins(pen, sheet)
    pen.global_alpha = 1.0
  }

  font.write_rows(pen, sheet.format, sheet.rows.map(row => row.cells), scene.camera.haze())
}
