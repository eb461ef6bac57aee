// The canvas, and under it the slider that backs away from it and the buttons for its tone.
import browser
import ../paint/layout
import ../paint/scene { Scene }
import ../rules/point { Point }
import ../state/easel
import ../state/offers
import ../state/typing
import ../state/viewpoint { farthest }
import ./tone { ToneButtons }

pub view Stage() {
  var pixels = 800
  live score = easel.sheet.score()
  live scene = Scene {
    typewriter: easel.typewriter,
    preview: offers.preview,
    typed: typing.draft.size,
    camera: viewpoint.camera,
  }

  task repaint {
    restart on @scene, @pixels

    await next_draw()
    canvas = document.element("canvas#stage")
    scene.paint(canvas.get_context("2d") else return, @scene, @pixels)
  }

  // Hairlines need at least two pixels for each of a plain screen's.
  fn measure(canvas: HTMLCanvasElement) {
    @pixels =
      (F64(canvas.client_width) * max(window.device_pixel_ratio, 2.0)).to_int_clamped(200, 2400)
  }

  <div class="stage">
    <div class="easel" role="presentation" on.click={point_at(event)}>
      <canvas
        id="stage"
        width={@pixels}
        height={@pixels}
        role="img"
        aria-label="Your sheet, whose error is {@score.error}. The machine’s is {@score.lowest}."
        on.mount={ResizeObserver(_ => measure(element)).observe(element)}
      ></canvas>
    </div>
    <div class="controls">
      <Distance/>
      <ToneButtons/>
    </div>
  </div>
}

// A click puts the caret on a cell. From too far away to see the caret, it walks up to the sheet.
fn point_at(event: PointerEvent) {
  if viewpoint.camera.guide_strength() <= 0.0 {
    viewpoint.walk_to(0)
    return
  }

  zoom = layout.stage_size / event.width
  point = viewpoint.camera.to_wall(Point { x: event.x * zoom, y: event.y * zoom })
  (row, column) = layout.place_at(easel.sheet.format, point)
  typing.go_to(row, column)
}

view Distance() {
  <div class="distance">
    <button class="ghost" on.click={viewpoint.walk_to(0)}>"Up close"</button>
    <input
      type="range"
      aria-label="Distance"
      min="0"
      max={farthest}
      value={viewpoint.distance}
      on.input={viewpoint.stand_at(value)}
    />
    <button class="primary" on.click={viewpoint.walk_to(farthest)}>"Step back"</button>
  </div>
}
