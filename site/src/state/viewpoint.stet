// How far from the sheet the player is standing.
import ../paint/layout { Camera }

pub const farthest = 100

pub var distance = 0
pub live camera = Camera { distance: F64(@distance) / F64(farthest) }

pub fn stand_at(to: Int) {
  walk_to.stop()
  @distance = to.clamp(0, farthest)
}

pub action walk_to(to: Int) {
  restart if running

  from = @distance
  if from != to and not Window.matches_media("(prefers-reduced-motion: reduce)") {
    milliseconds = if to > from { 1600.0 } else { 450.0 }
    started = await Window.next_frame()
    var done = 0.0
    while done < 1.0 {
      done = min((await Window.next_frame() - started) / milliseconds, 1.0)
      eased = done * done * (3.0 - 2.0 * done)
      @distance = from + (F64(to - from) * eased).round().to_int_clamped(-farthest, farthest)
    }
  }

  @distance = to
}
