// The dialog of portraits that aren't in hand, and what its buttons do.
import browser
import widgets/dialog
import widgets/toasts
import ../rules/saved
import ../rules/sheet { Sheet }
import ./easel
import ./seat
import ./store
import ./swaps

pub var is_open = false

pub live shelved = store.holdings.shelf(easel.in_hand.id)

// The portrait that was last in hand is on the shelf if it couldn't be restored, or if this tab has
// stayed with work that's waiting for room.
live last_in_hand = store.holdings.last_in_hand()
live has_unopened_save = @shelved.has(@last_in_hand) and not store.holdings.is_open(@last_in_hand)

task tell_of_unopened_save {
  run while @has_unopened_save

  message = "A save couldn’t be opened. It’s been kept on the shelf."
  if await toasts.show_with_button(message, "Show it", kind: :warning, duration: 0s) { open() }
}

// The frame in which a sheet was last restored.
var last_turn = 0.0

pub fn open() {
  easel.catch_up()
  @is_open = true
}

pub fn close() { @is_open = false }

pub action take_down(id: Text) {
  skip if running

  if await swaps.take_down(id, () => @is_open) {
    close()
    seat.sit_down()
  }
}

pub fn download(text: Str) { Files.download(File([text], "unreadable-save.txt")) }

pub action ask_to_remove(id: Text, name: Text) {
  skip if running

  is_sure = await dialog.confirm(
    "Remove {name}?",
    detail: "You can’t get it back, and Undo and Redo will be cleared.",
    accept: "Remove for good",
    is_destructive: true,
  )

  if is_sure and not await swaps.remove(id) {
    toasts.show("Another tab has opened {name}, so it wasn’t removed.", kind: :warning)
  }
}

// Finding a sheet's benchmarks can take a fifth of a second, and placing its message longer, so
// only one is restored in a frame.
pub fn restore_in_turn(text: Text) -> Sheet? {
  var frame = await Window.next_frame()
  while frame == @last_turn { frame = await Window.next_frame() }
  @last_turn = frame
  saved.decode(text)
}
