// How a tab learns of what it didn't save itself. Tests put a slower browser in this one's place.
import browser

pub port News {
  lull() within forever
}

// Returns once the tab has heard of all that other tabs saved, up to a few milliseconds ago.
pub fn wait_until_heard() {
  :ok = await News.lull() else panic("nothing cuts this wait short")
}

pub data BrowserNews {}

// Each tab has its own copy of the storage, which the browser updates only between events. So it
// goes stale during any slow work, and a key can get in ahead of the update. This lets the waiting
// events through until there are no slow ones. It sends itself messages, since a hidden tab's
// timers are held back.
pub BrowserNews is News {
  fn lull(self) -> News.lull {
    channel = MessageChannel()
    channel.port1.start()

    // The allowance grows, so that even the slowest device gets to save.
    var allowance = 4ms
    loop {
      started = Clock.monotonic()
      for _ in 0..3 {
        channel.port2.post_message(none)
        _ = await channel.port1.next_message()
      }

      if Clock.monotonic() - started <= allowance { return :ok }
      allowance += 1ms
    }
  }
}
