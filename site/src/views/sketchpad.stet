// A pad to draw a face on.
import ../rules/drawing { Drawing }
import ../rules/point { Point }
import ../state/commission
import ../state/sketchpad as pad { Brush, Paint }
import ./drawing_canvas { DrawingCanvas }

pub view Sketchpad() {
  <div class="workbench">
    // If the pad was closed in the middle of a stroke, it never heard that end.
    <div
      class="pad"
      role="application"
      aria-label="Sketch pad"
      aria-describedby="pad-keys"
      tabindex="0"
      on.keydown={press_key(event)}
      on.keyup={if event.key == "Shift" { pad.lift_cursor() }}
      on.blur={pad.lift_cursor()}
      on.mount={pad.put_down_brush()}
      on.pointerdown={if event.button == 0 { pad.press(event.id, point_of(event)) }}
      on.pointermove={pad.drag(event.id, point_of(event))}
      on.pointerup={pad.lift(event.id)}
      on.pointercancel={pad.lift(event.id)}
    >
      <DrawingCanvas picture={pad.sketch} role="img" aria-label="Your sketch"/>
      <svg viewBox="0 0 180 216" aria-hidden="true">
        <ellipse cx="90" cy="106" rx="60" ry="86"/>
        <path d="M 30 100 H 150 M 90 20 V 192 M 68 156 H 112"/>
        <circle class="brush" cx={pad.cursor.x} cy={pad.cursor.y} r={pad.brush.radius}/>
      </svg>
    </div>
    <Tools/>
  </div>
}

fn point_of(event: PointerEvent) -> Point {
  Point {
    x: event.x / event.width * F64(drawing.width),
    y: event.y / event.height * F64(drawing.height),
  }
}

fn press_key(event: KeyEvent) {
  if event.ctrl or event.meta or event.alt { return }
  match event.key {
    "ArrowLeft" => pad.move_cursor(-1.0, 0.0, event.shift)
    "ArrowRight" => pad.move_cursor(1.0, 0.0, event.shift)
    "ArrowUp" => pad.move_cursor(0.0, -1.0, event.shift)
    "ArrowDown" => pad.move_cursor(0.0, 1.0, event.shift)
    " " => if not event.repeat { pad.dab_at_cursor() }
    else => return
  }

  event.prevent_default()
}

view Tools() {
  <div class="stack">
    <p class="muted">"Draw big, bold shapes. The dotted lines won’t be typed."</p>
    <div class="paints" role="group" aria-label="Paint">
      for paint in Paint.all {
        <button
          class="plain"
          aria-label={paint.title}
          data-tip={paint.title}
          aria-pressed={paint == pad.paint}
          style.--darkness={paint.darkness}
          on.click={pad.set_paint(paint)}
        ></button>
      }
    </div>
    <div class="segmented" role="group" aria-label="Brush">
      for brush in Brush.all {
        <button aria-pressed={brush == pad.brush} on.click={pad.set_brush(brush)}>
          {brush.title}
        </button>
      }
    </div>
    <div class="row">
      <button class="small" disabled={not pad.history.can_undo()} on.click={pad.undo()}>
        "Undo stroke"
      </button>
      <button class="small" on.click={pad.start_from(Drawing.blank())}>"Wipe"</button>
      if commission.sitter is some(sitter) {
        <button class="small" on.click={pad.start_from(sitter.drawing)}>
          "Draw on {sitter.title}"
        </button>
      }
    </div>
    <small id="pad-keys" class="muted">
      "On the pad, the arrows move the brush, and draw while you hold "<kbd>"Shift"</kbd>". "
      <kbd>"Space"</kbd>" makes a dot."
    </small>
  </div>
}
