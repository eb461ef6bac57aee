import test_tabs { css, open_tab }
import ./helpers { open_sample }

with test_tabs

test "the first screen has five rows to type, and the field is ready for them" {
  tab = open_tab("/")
  expect tab.is_visible("Cover the blue with words: 5 rows are yours.")
  expect tab.is_visible("Row 15") and tab.is_focused("Word")
}

test "the page fits a phone and a small laptop" {
  tab = open_sample()
  for width in [360, 900, 1024] {
    tab.resize(width, 740)
    for part in ["html", ".desk", "[role=listbox]", "section > dl:has(.shade)"] {
      expect not tab.overflows_horizontally(css(part))
    }
  }
}

test "nothing that's pressed at random breaks the page" {
  set_time_limit(3m)
  tab = open_sample()
  tab.set_reduced_motion(true)
  tab.run_random_steps(80)
  expect tab.count(css("#stage")) == 1
}
