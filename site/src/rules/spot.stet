// One spot of a drawing, which is painted a layer at a time. A shape is given as how much of the
// spot it covers, from 0 to 1, so shapes are intersected by multiplying them.

pub data Spot { x: F64, y: F64, gray: F64 = 0.0 }

const sharp = 0.012

// Goes smoothly from 1 to 0 as `distance` goes from `-softness` to `softness`.
pub fn inside(distance: F64, softness: F64 = sharp) -> F64 {
  step = (0.5 - distance / (2.0 * softness)).clamp(0.0, 1.0)
  step * step * (3.0 - 2.0 * step)
}

// An oval with its middle at (x, y), which reaches `across` to each side and `down` up and down.
pub fn Spot.oval(self, x: F64, y: F64, across: F64, down: F64, softness: F64 = sharp) -> F64 {
  (u, v) = ((@x - x) / across, (@y - y) / down)
  inside(((u * u + v * v).sqrt() - 1.0) * min(across, down), softness)
}

pub fn Spot.above(self, y: F64, softness: F64 = sharp) -> F64 { inside(@y - y, softness) }

pub fn Spot.below(self, y: F64, softness: F64 = sharp) -> F64 { inside(y - @y, softness) }

// A line through (x, y) that reaches `across` to each side, where its ends are higher by `curl`.
pub fn Spot.arc(self, x: F64, y: F64, across: F64, curl: F64, thickness: F64) -> F64 {
  u = (@x - x) / across
  inside((@y - y + curl * u * u).abs() - thickness * (1.0 - u.abs() * u * u * 0.4))
    * inside((@x - x).abs() - across)
}

pub fn Spot.paint(edit self, cover: F64, gray: F64) { @gray += (gray - @gray) * cover }

pub fn Spot.darken(edit self, cover: F64, amount: F64) { @gray += cover * amount }
