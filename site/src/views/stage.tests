import test_tabs { BrowserTab, TestColor, css, open_tab, wait }
import ../helpers { lightness, open_on_touch_screen, open_sample, stage, stage_color }

with test_tabs

const bare_paper = TestColor { r: 248, g: 242, b: 228, a: 255 }

test "up close, the picture shows in blue under the player's rows" {
  tab = open_tab("/")

  // Row 17 runs through the eyes. Column 13 is in the left one, and 20 is the bridge of the nose.
  (eye, nose) = (stage_color(tab, 287.0, 370.0), stage_color(tab, 392.0, 370.0))
  expect eye.b > eye.r + 80 and eye.r < nose.r - 60

  // The machine's first row has no guide.
  expect stage_color(tab, 107.0, 50.0) == bare_paper
}

test "from across the room only the letters show, so eyes that aren't typed aren't there" {
  tab = open_tab("/")
  tab.type("Distance", "100")

  // The sheet's middle is at (400, 325), and it's 3.45 times smaller.
  expect stage_color(tab, 367.0, 316.0) == bare_paper
  beret = lightness(tab, 400.0, 264.0)
  cheek = lightness(tab, 370.0, 345.0)
  expect beret < 130 and cheek > 170
}

test "the picture and the machine's attempt hang on each side, and both have eyes" {
  tab = open_tab("/")
  tab.type("Distance", "100")
  for shift in [-258.0, 258.0] {
    expect stage_color(tab, 370.0 + shift, 316.0).r < 110
    expect lightness(tab, 370.0 + shift, 345.0) > 170
  }
}

test "the buttons walk away and back, and the slider interrupts them" {
  tab = open_tab("/")
  tab.set_frame_rate(10)
  tab.click("Step back")
  wait(2s)
  expect tab.value("Distance") == "100"
  tab.click("Up close")
  wait(1s)
  expect tab.value("Distance") == "0"
  tab.click("Step back")
  wait(500ms)
  tab.type("Distance", "40")
  wait(2s)
  expect tab.value("Distance") == "40"
}

test "the sheet's error and the machine's are for every row, whoever typed it" {
  tab = open_sample()

  // The machine's MEW is exact in row 1, WET leaves 9 in row 2, and row 3 has 27 bare and 1 at
  // best.
  tab.type("Word", "wet ")
  expect tab.name_of(stage) == "Your sheet, whose error is 36. The machine’s is 1."
}

test "a click from across the room walks up to the sheet, and doesn't move the caret" {
  tab = open_sample()
  tab.set_reduced_motion(true)
  tab.click("Step back")
  tab.click(stage)
  expect tab.value("Distance") == "0" and tab.is_visible("Row 2")
}

// Whether there's green along a line through the score that's in the margin at this height.
fn has_green_score(tab: BrowserTab, y: F64) -> Bool {
  for x in 722..752 {
    color = stage_color(tab, F64(x), y)
    if color.g > color.r + 40 { return true }
  }

  false
}

test "a row's score turns green in the margin when it matches the machine" {
  tab = open_sample()
  tab.type("Word", "web ")
  expect not has_green_score(tab, 80.0)
  tab.type("Word", "ill ")
  expect has_green_score(tab, 80.0) and not has_green_score(tab, 106.7)
}

fn bottom_of(tab: BrowserTab, target: Str) -> F64 {
  box = tab.bounding_box(target)
  box.y + box.height
}

fn expect_on_screen(tab: BrowserTab, targets: [Str], height: Int) {
  for target in targets {
    is_on_screen = tab.bounding_box(target).y >= 0.0 and bottom_of(tab, target) <= F64(height) + 0.5
    expect (target, is_on_screen) == (target, true)
  }

  expect not tab.overflows_horizontally(css("html"))
}

test "on a phone that's held sideways, Step back shows the frames with the slider and the tone" {
  set_time_limit(2m)
  (width, height) = each((844, 390), (740, 360))
  tab = open_on_touch_screen(width, height)
  tab.scroll_by(css("h1"), 0.0, max(bottom_of(tab, "Step back") - F64(height), 0.0))
  tab.tap("Step back")
  wait(2s)
  expect tab.value("Distance") == "100"
  expect_on_screen(tab, [stage, "Distance", "Lighter", "Darker"], height)
}

test "on an upright phone, the first screen has the sheet and the word field" {
  expect_on_screen(open_on_touch_screen(360, 740), [stage, "Word"], 740)
}

test "on a screen of any shape, the whole picture, the slider and the tone fit together" {
  set_time_limit(3m)
  tab = open_on_touch_screen(360, 740)
  for width in [320, 480, 568, 667, 800, 864, 865, 932, 1280] {
    for height in [320, 375, 430, 544, 545, 600, 900] {
      tab.resize(width, height)
      boxes = [stage, "Step back", "Distance", "Lighter", "Darker"].map(it => tab.bounding_box(it))
      top = boxes[0].y
      fits = boxes.all(box => top <= box.y and box.y + box.height <= top + F64(height))
        and boxes[1..].all(box => not box.overlaps(boxes[0]))
        and not tab.overflows_horizontally(css("html"))
      expect ("{width} × {height}", fits) == ("{width} × {height}", true)
    }
  }
}
