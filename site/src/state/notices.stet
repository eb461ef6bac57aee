// What the player is told when a change has met another tab's work. It stays up until it's read.
import widgets/toasts

pub var notice: Text? = none

pub fn tell_of_refused_change() {
  @notice = "Your last change was refused, since it clashes with work that was saved first, in "
    + "another tab or before a crash."
}

pub fn tell_of_separate_portrait(title: Str) {
  @notice = "Another tab changed or removed {title} while your changes were waiting, so "
    + "your sheet has been saved as a separate portrait."
}

task give_notice {
  restart on @notice

  text = copy @notice else return
  _ = await toasts.show_with_button(text, "OK", kind: :warning, duration: 0s)
  @notice = none
}
