// Turns a photo into a drawing.
import ./drawing { Drawing, height, width }

// `pixels` has red, green, blue and alpha for each pixel, and is opaque. The contrast is stretched,
// since a dim photo would use only a few of the letters.
pub fn develop(pixels: [u8]) -> Drawing {
  require pixels.size == 4 * width * height

  grays = List.filled_by(width * height, at => darkness_of(pixels[4 * at..4 * at + 3]))
  in_order = grays.sorted()
  (light, dark) = (in_order[grays.size / 10], in_order[grays.size * 97 / 100])

  // Stretching a photo that's nearly all one gray would only bring out its noise.
  (white, black) = if dark - light < 20 { (0, 255) } else { (light, dark) }
  Drawing.of((x, y) => F64(grays[y * width + x] - white) / F64(black - white))
}

// From 0 to 255. The eye takes green as the brightest of the three, and blue as the dimmest.
fn darkness_of(color: [u8]) -> Int {
  255 - (30 * Int(color[0]) + 59 * Int(color[1]) + 11 * Int(color[2])) / 100
}
