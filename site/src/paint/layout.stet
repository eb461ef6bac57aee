// Where things are on the wall, and what's seen of them from a distance. The middle of the player's
// sheet is (0, 0), and from up close a unit of the wall is a unit of the square stage.
import ../rules/drawing { Format }
import ../rules/point { Point }

pub const stage_size = 800.0

pub data Box { left: F64, top: F64, width: F64, height: F64 }

pub fn Box.centered(width: F64, height: F64) -> Box {
  Box { left: -width / 2.0, top: -height / 2.0, width, height }
}

pub fn Box.grown(self, by: F64) -> Box {
  Box { left: @left - by, top: @top - by, width: @width + 2.0 * by, height: @height + 2.0 * by }
}

pub const picture = Box.centered(600.0, 720.0)
pub const paper = Box.centered(736.0, 768.0)

// The picture hangs this far to the left of the sheet, and the machine's attempt to the right.
pub const frame_spacing = 890.0

pub const most_haze = 0.7

pub fn cell(format: Format, row: Int, column: Int) -> Box {
  (width, height) = (picture.width / F64(format.columns), picture.height / F64(format.rows))
  Box {
    left: picture.left + F64(column) * width,
    top: picture.top + F64(row) * height,
    width,
    height,
  }
}

// The row and column at a point, which may be in the margins and so off the grid.
pub fn place_at(format: Format, point: Point) -> (Int, Int) {
  first = cell(format, 0, 0)
  row = ((point.y - first.top) / first.height).floor().to_int_clamped(-1, format.rows)
  column = ((point.x - first.left) / first.width).floor().to_int_clamped(-1, format.columns)
  (row, column)
}

// `distance` goes from 0, at the typewriter, to 1, across the room.
pub data Camera { distance: F64 }

pub fn Camera.scale(self) -> F64 { 1.0 / (1.0 + 2.45 * @distance) }

// Where the middle of the sheet is on the stage. It rises as the floor comes into view.
pub fn Camera.origin(self) -> Point {
  Point { x: stage_size / 2.0, y: stage_size / 2.0 - 75.0 * @distance }
}

// The point of the wall that's seen at a point of the stage.
pub fn Camera.to_wall(self, point: Point) -> Point {
  Point { x: (point.x - @origin().x) / @scale(), y: (point.y - @origin().y) / @scale() }
}

// The guide and the scores are gone after a step or two, so that the likeness is only the letters'.
pub fn Camera.guide_strength(self) -> F64 {
  claim if @distance >= 0.25 { result == 0.0 }

  max(1.0 - @distance * 4.0, 0.0)
}

// How far the letters have melted together.
pub fn Camera.haze(self) -> F64 { most_haze * ((@distance - 0.15) / 0.75).clamp(0.0, 1.0) }

pub fn Camera.sees_neighbors(self) -> Bool { @distance > 0.0 }
