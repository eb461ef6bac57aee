import test_tabs { BrowserTab, css, open_tab }
import ./helpers { open_sample, row_figures, title_in_hand, typed }

with test_tabs

test "the first screen has five rows to type, and the field is ready for them" {
  tab = open_tab("/")
  expect tab.is_visible("Cover the blue with words: 5 rows are yours.")
  expect tab.is_visible("Row 15") and tab.is_focused("Word")
}

fn press_keys(tab: BrowserTab, text: Str) {
  for letter in text.chars {
    tab.press(if letter == ' ' { "space" } else { "{letter}" })
  }
}

test "README.md's first row plays as it says" {
  set_time_limit(2m)
  tab = open_tab("/")
  expect title_in_hand(tab) == "The Lodger" and row_figures(tab) == ["131", "26", "0%"]
  press_keys(tab, "changes ")
  expect tab.texts(css(".cell .shade"))[..9].join("") == "003766665"
  expect typed(tab, 15) == "  CHANGES" and row_figures(tab) == ["97", "26", "32%"]
  for _ in 0..4 { tab.press("enter") }
  expect typed(tab, 15).trim() == "CHANGES FUSSY JUT FITFULLY IT"
  expect row_figures(tab) == ["59", "26", "68%"]
  tab.click("Clear row")
  press_keys(tab, " bananas costly jut cuff jut changes ")
  expect row_figures(tab) == ["26", "26", "100%"]
  tab.press("enter")
  expect tab.is_visible("Row 16")
}

test "the page fits a phone and a small laptop" {
  tab = open_sample()
  for width in [360, 900, 1024] {
    tab.resize(width, 740)
    for part in ["html", ".desk", "[role=listbox]", "section > dl:has(.shade)"] {
      expect not tab.overflows_horizontally(css(part))
    }
  }
}

test "nothing that's pressed at random breaks the page" {
  set_time_limit(3m)
  tab = open_sample()
  tab.set_reduced_motion(true)
  tab.run_random_steps(80)
  expect tab.count(css("#stage")) == 1
}
