// How a tab learns of what it didn't save itself. Tests put a slower browser in this one's place.
import browser

pub port News {
  recovery() within forever
  lull() within forever
}

var is_recovered = false

// Whether the browser has put back all that a crash took. A save before that would erase it.
pub fn has_recovered() -> Bool { @is_recovered }

task recover {
  :ok = await News.recovery() else panic("nothing cuts this wait short")
  @is_recovered = true
}

pub fn wait_for_recovery() { await until @is_recovered }

// Returns once the tab has heard of all that was saved, up to a few milliseconds ago.
pub fn wait_until_heard() {
  await wait_for_recovery()
  :ok = await News.lull() else panic("nothing cuts this wait short")
}

pub data BrowserNews {}

pub BrowserNews is News {
  // The lost saves are read back from the browser's database, whose calls are answered in order. So
  // they're back once a later one has been answered, whatever it was for.
  fn recovery(self) -> News.recovery {
    _ = await Storage.get_file("none")
    :ok
  }

  // Each tab has its own copy of the storage, which the browser updates only between events. So it
  // goes stale during any slow work, and a key can get in ahead of the update. This lets the
  // waiting events through until there are no slow ones. It sends itself messages, since a hidden
  // tab's timers are held back.
  fn lull(self) -> News.lull {
    channel = MessageChannel()
    channel.port1.start()

    // The allowance grows, so that even the slowest device gets to save.
    var allowance = 4ms
    loop {
      started = Clock.monotonic()
      for _ in 0..3 {
        channel.port2.post_message(none)
        _ = await channel.port1.next_message()
      }

      if Clock.monotonic() - started <= allowance { return :ok }
      allowance += 1ms
    }
  }
}
