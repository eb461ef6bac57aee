// How much lighter or darker a portrait's picture is than when it was started.
import ./ink { Shade, darkest }

pub const lightest_tone = -2
pub const darkest_tone = 2

pub type Tone = Int where lightest_tone <= it <= darkest_tone

// One row of the picture, at this tone.
pub fn toned(starting: [Shade], tone: Tone) -> List<Shade> {
  claim result.size == starting.size and every column, shade in starting {
    result[column] == if shade == 0 { 0 } else { max(1, min(shade + tone, 9)) }
  }

  claim if tone == 0 { result == starting }

  starting.map(shade => if shade == 0 { 0 } else { (shade + tone).clamp(1, darkest) })
}
