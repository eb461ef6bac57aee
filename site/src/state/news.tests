// The page in a browser that's slow to tell it of other saves, so that a test can act meanwhile.
import test_tabs { BrowserTab, wait }
import ../helpers {
  key_in_hand, open_from_shelf, open_sample, remove_from_shelf, row_figures, save_elsewhere,
  set_message, start_portrait, stored_text, typed,
}

pub data SlowNews { is_recovering: Bool = false, is_busy: Bool = false }

// To a test, :timed_out means "not yet".
pub SlowNews is News {
  fn recovery(self) -> News.recovery {
    if @is_recovering { :timed_out } else { :ok }
  }

  fn lull(self) -> News.lull {
    if @is_busy { :timed_out } else { :ok }
  }
}

with test_tabs, News = SlowNews {}

pub fn says_refused(tab: BrowserTab) -> Bool {
  tab.screen().contains("Your last change was refused")
}

test "a word shows at once, and is saved even if the page is reloaded straight away" {
  tab = open_sample()
  News.is_busy = true
  tab.type("Word", "web ")
  expect row_figures(tab)[0] == "3" and typed(tab, 2) == ""
  for _ in 0..2 { tab.reload() }
  News.is_busy = false
  wait(1s)
  expect row_figures(tab)[0] == "3" and typed(tab, 2) == "  WEB"
}

fn all_stored(tab: BrowserTab) -> List<(Text, Text?)> {
  tab.stored_keys(:unsent).map(name => (name, tab.stored(:unsent, name)))
}

fn make_early_change(tab: BrowserTab, way: Str) {
  match way {
    "word" => tab.type("Word", "    ill ")
    "message" => set_message(tab, "lil")
    "Open" => open_from_shelf(tab, 1)
    "Remove" => remove_from_shelf(tab, 1)
    "New portrait" => {
      tab.click(way)
      if tab.count("Start typing") == 0 { return }
      for button in ["Your sketch", "Wipe", "A sitter", "Start typing"] { tab.click(button) }
    }
    button => tab.click(button)
  }
}

test "no change is saved until what a crash took is back, and none then erases that" {
  set_time_limit(5m)
  tab = open_sample()
  tab.type("Word", "web ")
  start_portrait(tab)
  tab.click("Undo")
  name = key_in_hand(tab)
  before = all_stored(tab)
  News.is_recovering = true
  tab.reload()
  way = each("word", "Darker", "Clear row", "message", "Open", "Remove", "New portrait")
  make_early_change(tab, way)
  wait(30s)
  expect all_stored(tab) == before

  save_elsewhere(tab, (edit sheet) => sheet.rows[5].text = "OWL")
  News.is_recovering = false
  wait(1s)
  text = stored_text(tab, name)
  expect text.contains("OWL") and not says_refused(tab)
  expect match way {
    "word" => text.contains("WEB ILL")
    "Darker" => text.contains(`"tone":1`)
    "Clear row" => not text.contains("WEB")
    "message" => text.contains("LIL")
    "Open" => key_in_hand(tab) != name
    "Remove" => all_stored(tab).size == before.size - 1
    else => tab.is_visible("Start typing")
  }
}

test "an early word is refused if the crash took words from its row, even after a reload" {
  set_time_limit(2m)
  tab = open_sample()
  tab.type("Word", "web ")
  News.is_recovering = true
  for _ in 0..2 {
    tab.reload()
    tab.type("Word", "    ill ")
    expect typed(tab, 2) == "  WEB"
  }

  save_elsewhere(tab, (edit sheet) => sheet.rows[1].text = "  WEB LIT")
  News.is_recovering = false
  wait(1s)
  expect typed(tab, 2) == "  WEB LIT" and says_refused(tab)
}
