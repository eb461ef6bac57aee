import json
import test_tabs { BrowserTab }
import ../helpers { open_sample, typed }

with test_tabs

// Another tab types OWL in row 6 while this one is frozen, so that it isn't told.
fn miss_a_word(tab: BrowserTab) {
  var theirs = helpers.saved_sheet(tab)
  theirs.rows[5].text = "OWL"
  tab.hide()
  tab.store(:local, "sheet", json.encode(theirs), is_heard: false)
  tab.show()
}

test "a tab that slept through another's typing doesn't erase it with its next word" {
  tab = open_sample()
  miss_a_word(tab)
  tab.type("Word", "web ")
  expect typed(tab, 2) == "  WEB" and typed(tab, 6) == "OWL"
}
