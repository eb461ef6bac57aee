pub data Point { x: F64, y: F64 }

// `along` is 0 at this point, and 1 at the other.
pub fn Point.toward(self, other: Point, along: F64) -> Point {
  Point { x: @x + (other.x - @x) * along, y: @y + (other.y - @y) * along }
}

pub fn Point.distance_to_segment(self, from: Point, to: Point) -> F64 {
  (dx, dy) = (to.x - from.x, to.y - from.y)
  along = if from == to {
    0.0
  } else {
    ((@x - from.x) * dx + (@y - from.y) * dy) / (dx * dx + dy * dy)
  }

  nearest = from.toward(to, along.clamp(0.0, 1.0))
  (across, down) = (@x - nearest.x, @y - nearest.y)
  (across * across + down * down).sqrt()
}
