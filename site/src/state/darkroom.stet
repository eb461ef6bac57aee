// The player's photo. It's only read in the browser, and is never sent anywhere.
import browser
import page { Rect }
import ../rules/drawing { Drawing }
import ../rules/photo

pub data Photo { key number: Int, file: File, bitmap: ImageBitmap }

pub var chosen: Photo? = none
pub var print: Drawing? = none
pub var is_unreadable = false

// A file that isn't a picture leaves the last one in place.
pub action open(file: File) {
  restart if running

  bitmap = (await window.create_image_bitmap(file)) catch _ {
    @is_unreadable = true
    return
  }

  @is_unreadable = false
  @print = none
  @chosen = Photo { number: (@chosen?.number else 0) + 1, file, bitmap }
}

// `part` is in shares of the photo's width and height.
pub fn crop(part: Rect) {
  bitmap = @chosen?.bitmap else return
  pen = OffscreenCanvas(drawing.width, drawing.height).get_context("2d") else return
  pen.fill_style = "white"
  pen.fill_rect(0, 0, drawing.width, drawing.height)
  pen.image_smoothing_quality = :high
  (width, height) = (F64(drawing.width) / part.width, F64(drawing.height) / part.height)
  pen.draw_image(bitmap, -part.x * width, -part.y * height, width, height)
  @print = photo.develop(pen.get_image_data(0, 0, drawing.width, drawing.height).data.list())
}
