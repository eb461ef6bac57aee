import test_tabs { BrowserTab }
import ../helpers { is_warning, open_sample, row_figures, sheet_figures, typed }

with test_tabs

test "with no room to save, the page says so, and keeps the words until there is" {
  tab = open_sample()
  tab.set_storage_full(true)
  tab.type("Word", "web ill ")
  expect row_figures(tab)[0] == "0" and typed(tab, 2) == ""
  expect is_warning(tab)
  tab.set_storage_full(false)
  tab.type("Word", "owl ")
  expect typed(tab, 2) == "  WEB ILL OWL"
}

test "words that had no room are saved by Try again" {
  tab = open_sample()
  tab.set_storage_full(true)
  tab.type("Word", "web ")
  tab.click("Try again")
  expect typed(tab, 2) == ""
  tab.set_storage_full(false)
  tab.click("Try again")
  expect typed(tab, 2) == "  WEB" and not tab.is_visible("Try again")
}

// This fakes a crash, by putting the one area that it can set back as it was before.
// test/killed_browser.mjs kills a real browser.
fn crash_after(tab: BrowserTab, steps: fn()) {
  before = tab.stored_keys(:local).map(name => (name, tab.stored(:local, name)))
  steps()
  for name in tab.stored_keys(:local) { tab.store(:local, name, none, is_heard: false) }
  for (name, text) in before { tab.store(:local, name, text, is_heard: false) }
  tab.reload()
}

test "a word outlasts a browser that's killed" {
  tab = open_sample()
  crash_after(tab, () => tab.type("Word", "web "))
  expect sheet_figures(tab) == ["0 of 2", "46%"]
}

test "whatever is changed, a crash leaves it as a reload would" {
  set_time_limit(2m)
  tab = open_sample()
  tab.type("Word", "web ill ")
  tab.click("Undo")
  buttons =
    each("Undo", "Redo", "Clear row", "Let the machine type it", "New portrait,Start typing")
  var reloaded = ""
  crash_after(tab, () => {
    for button in buttons.split(',') { tab.click(button) }
    tab.reload()
    reloaded = tab.screen()
  })

  expect tab.screen() == reloaded
}
