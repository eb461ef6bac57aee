// What the page tests share.
import test_tabs { BrowserTab, TestColor, css }

pub const stage = css("#stage")

// The color at a point of the stage, which is 800 units square.
pub fn stage_color(tab: BrowserTab, x: F64, y: F64) -> TestColor {
  zoom = tab.bounding_box(stage).width / 800.0
  tab.color_at(stage, x * zoom, y * zoom)
}

// The average along a short strip, since any one point may fall in a space between words.
pub fn lightness(tab: BrowserTab, x: F64, y: F64) -> Int {
  var total = 0
  for step in -3..=3 { total += stage_color(tab, x + 4.0 * F64(step), y).r }
  total / 7
}
