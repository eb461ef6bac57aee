// The room that the sheet turns out to be hanging in.
import browser
import ./layout { Box }
import ./basics { Pen, fill_box, serif }

const room = Box.centered(3200.0, 3600.0)
const floor_level = 1090.0

pub fn paint_room(pen: Pen) {
  fill_box(pen, room, "#203b35")
  fill_box(pen, Box { ..room, top: -900.0, height: 16.0 }, "#172b27")
  fill_box(pen, Box { ..room, top: floor_level - 70.0, height: 70.0 }, "#d9cfb8")
  fill_box(pen, Box { ..room, top: floor_level - 56.0, height: 6.0 }, "#b9ae95")
  for place in -1..=1 { paint_pool_of_light(pen, F64(place) * layout.frame_spacing) }
  paint_floor(pen)
  paint_bench(pen)
}

fn paint_floor(pen: Pen) {
  wood = pen.create_linear_gradient(0, floor_level, 0, room.height / 2.0)
  wood.add_color_stop(0, "#6d4a2d")
  wood.add_color_stop(1, "#a9793f")
  pen.fill_style = wood
  pen.fill_rect(room.left, floor_level, room.width, room.height)

  pen.stroke_style = "rgb(40 22 8 / 0.3)"
  pen.line_width = 4
  pen.begin_path()
  for board in -12..=12 {
    pen.move_to(F64(board) * 130.0, floor_level)
    pen.line_to(F64(board) * 230.0, room.height / 2.0)
  }

  pen.stroke()
}

fn paint_bench(pen: Pen) {
  pen.fill_style = "rgb(20 10 0 / 0.3)"
  pen.begin_path()
  pen.round_rect(-600, 1440, 1200, 90, 45)
  pen.fill()
  for left in [-490.0, 456.0] {
    fill_box(pen, Box { left, top: 1330.0, width: 34.0, height: 160.0 }, "#20150d")
  }

  fill_box(pen, Box { left: -530.0, top: 1310.0, width: 1060.0, height: 50.0 }, "#2c1d12")
  pen.fill_style = "#8f2c25"
  pen.begin_path()
  pen.round_rect(-550, 1235, 1100, 92, 38)
  pen.fill()
  fill_box(pen, Box { left: -510.0, top: 1250.0, width: 1020.0, height: 14.0 }, "#a93f35")
}

fn paint_pool_of_light(pen: Pen, x: F64) {
  light = pen.create_radial_gradient(x, -420, 40, x, -120, 760)
  light.add_color_stop(0, "rgb(255 232 170 / 0.38)")
  light.add_color_stop(1, "rgb(255 232 170 / 0)")
  pen.fill_style = light
  pen.fill_rect(x - 800.0, -900, 1600, 1600)
}

// A lamp, and a gilt frame around where the paper goes.
pub fn paint_frame(pen: Pen) {
  fill_box(pen, Box { left: -6.0, top: -500.0, width: 12.0, height: 100.0 }, "#8a6a2b")
  fill_box(pen, Box { left: -150.0, top: -520.0, width: 300.0, height: 26.0 }, "#c9a14e")
  fill_box(pen, Box { left: -140.0, top: -494.0, width: 280.0, height: 6.0 }, "#fff3c9")

  outside = layout.paper.grown(34.0)
  fill_box(pen, Box { ..outside, top: outside.top + 20.0 }, "rgb(0 0 0 / 0.3)")
  fill_box(pen, outside, "#8a6a2b")
  fill_box(pen, layout.paper.grown(27.0), "#cfa752")
  fill_box(pen, layout.paper.grown(13.0), "#a9823a")
  fill_box(pen, layout.paper.grown(5.0), "#4f3b16")
}

pub fn paint_label(pen: Pen, title: Str, detail: Str) {
  fill_box(pen, Box { left: -350.0, top: 520.0, width: 700.0, height: 210.0 }, "#ece3cd")
  pen.text_align = :center
  pen.text_baseline = :middle
  pen.fill_style = "#2b2520"
  pen.font = "italic bold 68px {serif}"
  pen.fill_text(title, 0, 588, 650)
  pen.font = "56px {serif}"
  pen.fill_text(detail, 0, 670, 650)
}
