// Going back to the typewriter from a dialog.
import ./typing
import ./viewpoint

// A portrait that's been chosen in a dialog starts up close, with nothing left over from the last.
pub action sit_down() {
  restart if running

  typing.forget_draft()
  viewpoint.stand_at(0)

  // The dialog gives the focus back to its button as it closes, so this waits for that.
  await next_draw()

  // On a touch screen the focus would bring up the keyboard, which hides the offers.
  if not Window.matches_media("(pointer: coarse)") { Window.focus("word") }
}
