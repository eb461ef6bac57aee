// Shows a drawing, as ink on paper.
import browser
import ../paint/basics { fill_box, paper_color, wash }
import ../paint/layout { Box }
import ../rules/drawing { Drawing }

pub view DrawingCanvas(picture: Drawing, ...canvas) {
  var surface: HTMLCanvasElement? = none

  task repaint {
    restart on picture, @surface is none

    pen = @surface?.get_context("2d") else return
    whole = Box { left: 0.0, top: 0.0, width: F64(drawing.width), height: F64(drawing.height) }
    fill_box(pen, whole, paper_color)
    wash(pen, whole, picture.grays, drawing.width)
  }

  <canvas width={drawing.width} height={drawing.height} on.mount={@surface = element} ...></canvas>
}
