// The people who sit for a portrait. A number decides everything about one, and face.stet draws it.
import random

pub type Hair = bob | long | curls | cropped | bun | bald
pub type Hat = bare | bowler | beret
pub type Whiskers = shaven | mustache | beard

// Lengths are in the units of face.stet, and grays go from 0 for white to 1 for black.
pub data Sitter {
  title: Text,
  hair: Hair,
  hat: Hat,
  whiskers: Whiskers,
  has_glasses: Bool,
  hair_gray: F64,
  skin_gray: F64,
  coat_gray: F64,
  head_width: F64,
  eye_spacing: F64,
  nose_length: F64,
  mouth_width: F64,
  smile: F64,
  brow_slant: F64,
  // These three are negative for the left and positive for the right.
  turn: F64,
  gaze: F64,
  shadow_side: F64,
}

const callings: List<Text> = [
  "Poet", "Baker", "Lodger", "Captain", "Typist", "Beekeeper", "Cellist", "Astronomer", "Gardener",
  "Lamplighter", "Librarian", "Mapmaker", "Clockmaker", "Stowaway", "Detective", "Botanist",
]

pub fn Sitter.numbered(number: Int) -> Sitter {
  var rng = random.new(number)
  hair = Hair.all[rng.below(Hair.all.size)]
  is_short_haired = hair is :cropped | :bald | :curls
  Sitter {
    title: "The {callings[rng.below(callings.size)]}",
    hair,
    hat: if hair is :cropped | :bob and rng.chance(0.45) {
      Hat.all[1 + rng.below(2)]
    } else {
      :bare
    },
    whiskers: if is_short_haired { Whiskers.all[rng.below(Whiskers.all.size)] } else { :shaven },
    has_glasses: rng.chance(0.2),
    hair_gray: between(edit rng, 0.72, 0.95),
    skin_gray: between(edit rng, 0.15, 0.28),
    coat_gray: between(edit rng, 0.5, 0.85),
    head_width: between(edit rng, 0.62, 0.7),
    eye_spacing: between(edit rng, 0.28, 0.31),
    nose_length: between(edit rng, 0.33, 0.39),
    mouth_width: between(edit rng, 0.23, 0.3),
    smile: between(edit rng, 0.0, 0.11),
    brow_slant: between(edit rng, -0.1, 0.2),
    turn: between(edit rng, -0.07, 0.07),
    gaze: between(edit rng, -0.04, 0.04),
    shadow_side: if rng.chance(0.5) { 1.0 } else { -1.0 },
  }
}

fn between(edit rng: random.Rng, low: F64, high: F64) -> F64 { low + (high - low) * rng.float() }
