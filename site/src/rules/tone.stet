// How much lighter or darker a portrait's picture is than when it was started.
import ./ink { Shade, darkest }

pub type Tone = Int where -2 <= it <= 2

pub table Shift | title: Str | step: Int {
  lighter       | "Lighter"  | -1
  darker        | "Darker"   | 1
}

// There's none past either end.
pub fn Shift.applied_to(self, tone: Tone) -> Tone? {
  claim (result is none) == (tone == if self == :darker { 2 } else { -2 })
  claim if result is some(next) {
    next == if self == :darker { tone + 1 } else { tone - 1 }
  }

  Tone.of(tone + @step)
}

// One row of the picture, at this tone.
pub fn toned(starting: [Shade], tone: Tone) -> List<Shade> {
  claim result.size == starting.size and every column, shade in starting {
    result[column] == if shade == 0 { 0 } else { max(1, min(shade + tone, 9)) }
  }

  claim if tone == 0 { result == starting }

  starting.map(shade => if shade == 0 { 0 } else { (shade + tone).clamp(1, darkest) })
}
