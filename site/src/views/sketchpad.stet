// A pad to draw a face on.
import ../rules/drawing { Drawing }
import ../rules/point { Point }
import ../state/commission
import ../state/sketchpad as pad { Brush, Paint }
import ./drawing_canvas { DrawingCanvas }

pub view Sketchpad() {
  <div class="workbench">
    // If the pad was closed in the middle of a stroke, it never heard that end.
    <div
      class="pad"
      on.mount={pad.put_down_brush()}
      on.pointerdown={if event.button == 0 { pad.press(event.id, point_of(event)) }}
      on.pointermove={pad.drag(event.id, point_of(event))}
      on.pointerup={pad.lift(event.id)}
      on.pointercancel={pad.lift(event.id)}
    >
      <DrawingCanvas picture={pad.sketch} role="img" aria-label="Your sketch"/>
      <svg viewBox="0 0 180 216" aria-hidden="true">
        <ellipse cx="90" cy="106" rx="60" ry="86"/>
        <path d="M 30 100 H 150 M 90 20 V 192 M 68 156 H 112"/>
      </svg>
    </div>
    <Tools/>
  </div>
}

fn point_of(event: PointerEvent) -> Point {
  Point {
    x: event.x / event.width * F64(drawing.width),
    y: event.y / event.height * F64(drawing.height),
  }
}

view Tools() {
  <div class="stack">
    <p class="muted">"Draw big, bold shapes. The dotted lines won’t be typed."</p>
    <div class="paints" role="group" aria-label="Paint">
      for paint in Paint.all {
        <button
          class="plain"
          aria-label={paint.title}
          data-tip={paint.title}
          aria-pressed={paint == pad.paint}
          style.--darkness={paint.darkness}
          on.click={pad.set_paint(paint)}
        ></button>
      }
    </div>
    <div class="segmented" role="group" aria-label="Brush">
      for brush in Brush.all {
        <button aria-pressed={brush == pad.brush} on.click={pad.set_brush(brush)}>
          {brush.title}
        </button>
      }
    </div>
    <div class="row">
      <button class="small" disabled={not pad.history.can_undo()} on.click={pad.undo()}>
        "Undo stroke"
      </button>
      <button class="small" on.click={pad.start_from(Drawing.blank())}>"Wipe"</button>
      if commission.sitter is some(sitter) {
        <button class="small" on.click={pad.start_from(sitter.drawing)}>
          "Draw on {sitter.title}"
        </button>
      }
    </div>
  </div>
}
