// Draws a sitter. The middle of the drawing is (0, 0), its sides are at -1 and 1, and y goes down.
// The features are large and bold, since words can only follow a picture roughly.
import ./drawing { Drawing }
import ./sitter { Sitter }
import ./spot { Spot, inside }

const eye_level = -0.1
const mouth_level = 0.53

pub fn draw(sitter: Sitter) -> Drawing {
  unit = F64(drawing.width) / 2.0
  Drawing.of((column, row) => {
    var spot = Spot {
      x: (F64(column) + 0.5) / unit - 1.0,
      y: (F64(row - drawing.height / 2) + 0.5) / unit,
    }

    paint_sitter(edit spot, sitter)
    spot.gray
  })
}

fn paint_sitter(edit spot: Spot, sitter: Sitter) {
  spot.paint(back_hair(spot, sitter), hair_gray(spot, sitter))
  paint_shoulders(edit spot, sitter)
  paint_head(edit spot, sitter)

  // The features are off center when the head is turned.
  var front = Spot { ..spot, x: spot.x - sitter.turn }
  paint_nose(edit front, sitter)
  paint_whiskers(edit front, sitter, head(spot, sitter, margin: 0.04))
  paint_mouth(edit front, sitter)
  paint_eye(edit front, sitter)
  if sitter.has_glasses { paint_glasses(edit front, sitter) }
  spot.gray = front.gray

  spot.paint(front_hair(spot, sitter), hair_gray(spot, sitter))
  paint_hat(edit spot, sitter)
}

// The head is an egg, which narrows toward the chin.
fn head(spot: Spot, sitter: Sitter, margin: F64 = 0.0, softness: F64 = 0.012) -> F64 {
  taper = 1.0 - 0.14 * max(spot.y, 0.0)
  spot.oval(0.0, -0.02, sitter.head_width * taper + margin, 0.95 + margin, softness)
}

fn paint_shoulders(edit spot: Spot, sitter: Sitter) {
  spot.paint(spot.oval(0.0, 1.42, 1.15, 0.48), sitter.coat_gray)
  neck = spot.oval(0.0, 0.85, 0.36, 0.5)
  spot.paint(neck, sitter.skin_gray + 0.55 * spot.above(1.1, 0.12))
}

fn paint_head(edit spot: Spot, sitter: Sitter) {
  if sitter.hair is :cropped | :bald {
    spot.paint(mirrored(spot).oval(sitter.head_width + 0.03, 0.05, 0.1, 0.19), 0.55)
  }

  shadow = inside(0.42 - spot.x * sitter.shadow_side, 0.3)
  rim = 1.0 - head(spot, sitter, margin: -0.05, softness: 0.07)
  spot.paint(head(spot, sitter), sitter.skin_gray + 0.17 * shadow + 0.36 * rim)
}

// A shape that's tested on this appears on both sides of the face.
fn mirrored(spot: Spot) -> Spot { Spot { ..spot, x: spot.x.abs() } }

fn paint_eye(edit spot: Spot, sitter: Sitter) {
  x = if spot.x < 0.0 { -sitter.eye_spacing } else { sitter.eye_spacing }
  spot.darken(spot.oval(x, eye_level - 0.02, 0.21, 0.13, 0.07), 0.12)

  opening = spot.oval(x, eye_level, 0.18, 0.1)
  spot.paint(opening, 0.0)
  spot.paint(opening * spot.oval(x + sitter.gaze, eye_level, 0.105, 0.13), 1.0)
  spot.paint(spot.arc(x, eye_level - 0.075, 0.19, -0.07, 0.035), 0.95)

  brow_level = eye_level - 0.27 - sitter.brow_slant * (spot.x.abs() - sitter.eye_spacing)
  spot.paint(spot.arc(x, brow_level, 0.2, -0.045, 0.045), sitter.hair_gray)
}

fn paint_glasses(edit spot: Spot, sitter: Sitter) {
  side = mirrored(spot)
  lens = side.oval(sitter.eye_spacing + 0.01, eye_level, 0.25, 0.2)
  spot.paint(spot.arc(0.0, eye_level - 0.05, sitter.head_width, 0.0, 0.035), 0.9)
  spot.paint(lens, 0.8 + 0.18 * spot.above(eye_level, 0.15))
}

fn paint_nose(edit spot: Spot, sitter: Sitter) {
  tip = eye_level + sitter.nose_length
  spot.darken(spot.oval(0.11 * sitter.shadow_side, tip - 0.17, 0.055, 0.22, 0.04), 0.28)
  spot.paint(spot.oval(-0.02 * sitter.shadow_side, tip - 0.17, 0.045, 0.17, 0.03), 0.0)
  spot.paint(spot.arc(0.0, tip + 0.02, 0.16, 0.035, 0.045), 0.75)
}

fn paint_mouth(edit spot: Spot, sitter: Sitter) {
  level = mouth_level + sitter.smile / 2.0
  if sitter.whiskers == :beard {
    spot.paint(spot.arc(0.0, level + 0.02, sitter.mouth_width - 0.04, sitter.smile, 0.06), 0.05)
    return
  }

  spot.paint(spot.arc(0.0, level + 0.07, sitter.mouth_width * 0.65, 0.05, 0.045), 0.55)
  spot.paint(spot.arc(0.0, level, sitter.mouth_width, sitter.smile, 0.048), 0.92)
}

fn paint_whiskers(edit spot: Spot, sitter: Sitter, jaw: F64) {
  if sitter.whiskers == :shaven { return }
  if sitter.whiskers == :beard {
    spot.paint(jaw * spot.below(0.52 - 0.9 * spot.x * spot.x, 0.05), sitter.hair_gray)
  }

  spot.paint(spot.arc(0.0, mouth_level - 0.11, 0.38, -0.1, 0.065), sitter.hair_gray)
}

// Waves and a sheen keep the hair from being one flat shade, which would be one word over and over.
fn hair_gray(spot: Spot, sitter: Sitter) -> F64 {
  waves = (spot.x * 9.0 + (spot.y * 5.0).sin() * 2.0).sin()
  sheen = spot.oval(-0.35 * sitter.shadow_side, -0.85, 0.25, 0.12, 0.15)
  sitter.hair_gray + 0.08 * waves - 0.3 * sheen
}

fn back_hair(spot: Spot, sitter: Sitter) -> F64 {
  width = sitter.head_width
  match sitter.hair {
    :bob => spot.oval(0.0, -0.05, width + 0.25, 1.08) * spot.above(0.66)
    :long => spot.oval(0.0, 0.3, width + 0.28, 1.44)
    :curls => {
      bumps = 0.035 * (spot.y.atan2(spot.x) * 13.0).sin()
      spot.oval(0.0, -0.36, width + 0.26 + bumps, 0.79 + bumps)
    }
    :cropped => spot.oval(0.0, -0.42, width + 0.1, 0.68)
    :bun => max(spot.oval(0.0, -0.25, width + 0.13, 0.76), spot.oval(0.0, -1.0, 0.3, 0.19))
    :bald => mirrored(spot).oval(width - 0.02, -0.28, 0.17, 0.32)
  }
}

// This is the part of the hair that hides the forehead.
fn front_hair(spot: Spot, sitter: Sitter) -> F64 {
  parting = spot.x - 0.25 * sitter.shadow_side
  hairline = match sitter.hair {
    :bob => -0.56
    :long => -0.8 + 0.5 * parting.abs()
    :curls => -0.66 + 0.5 * spot.x * spot.x + 0.04 * (spot.x * 18.0).sin()
    :cropped => -0.7 + 0.22 * parting * parting
    :bun => -0.78 + 0.6 * spot.x.abs()
    :bald => return 0.0
  }

  head(spot, sitter, margin: 0.03) * spot.above(hairline)
}

fn paint_hat(edit spot: Spot, sitter: Sitter) {
  if sitter.hat == :bare { return }

  // Whatever hair would show above the hat is tucked into it.
  spot.paint(spot.above(-0.7), 0.0)
  if sitter.hat == :beret {
    tilted = Spot { ..spot, y: spot.y - 0.15 * spot.x }
    spot.paint(tilted.oval(0.06, -0.8, 0.9, 0.31), 0.7 + 0.25 * tilted.below(-0.8, 0.2))
  } else {
    spot.paint(spot.oval(0.0, -0.62, 0.64, 0.56) * spot.above(-0.6), 0.9)
    spot.paint(spot.arc(0.0, -0.76, 0.6, 0.0, 0.04), 0.35)
    spot.paint(spot.arc(0.0, -0.62, 0.97, 0.08, 0.08), 0.95)
  }
}
