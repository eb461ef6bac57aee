import test_tabs { BrowserTab, css, open_tab, role, wait }
import ../helpers { open_on_touch_screen, open_sample, stage, typed }

with test_tabs

test "letters go to the field wherever the focus is" {
  tab = open_sample()
  tab.press_in("Distance", "w")
  tab.press("e")
  expect tab.value("Word") == "WE" and tab.is_focused("Word")
}

// Every kind of button has something to do here, and a toast's are among them. Undo and Redo are
// enabled, and Darker is disabled.
fn open_busy_page(has_touch_screen: Bool = false) -> BrowserTab {
  open_sample().close()
  tab = if has_touch_screen { open_on_touch_screen(1280, 800) } else { open_tab("/") }
  tab.set_reduced_motion(true)
  for _ in 0..2 { tab.click("Darker") }
  tab.set_storage_full(true)
  tab.type("Word", "web ill ")
  tab.press_in("Word", "ctrl+z")
  wait(1s)
  tab
}

// This fails if it misses any, so a button that's added later is tried too.
fn buttons_with_no_dialog(tab: BrowserTab) -> List<Text> {
  var buttons: List<Text> = [role(:button, "Try again"), role(:button, "Dismiss")]
  for parent in [".toolbar", ".distance", ".tone", ".row-number", ".keys", ".desk > .row"] {
    for place in 1..=tab.count(css("{parent} > button")) {
      buttons.push(css("{parent} > button:nth-of-type({place})"))
    }
  }

  expect buttons.size == tab.count(css("button:not([role=option])"))
  buttons.filter(button => tab.name_of(button) is not "Message" | "Shelf" | "New portrait")
}

// Unlike `click`, this presses a disabled button too, as a person may.
fn press_mouse_on(tab: BrowserTab, target: Str) {
  box = tab.bounding_box(target)
  tab.point_at(target, box.width / 2.0, box.height / 2.0)
  tab.pointer_down()
  tab.pointer_up()
}

test "after a mouse click on any button that opens no dialog, the field has the keys" {
  set_time_limit(3m)
  tab = open_busy_page()
  for button in buttons_with_no_dialog(tab) {
    wait(600ms)
    tab.focus("Shelf")
    press_mouse_on(tab, button)
    expect (button, tab.is_focused("Word")) == (button, true)
  }
}

test "no tap on a button brings up the keyboard, and no key takes the focus from one" {
  set_time_limit(3m)
  way = each("tap on a phone", "tap on a laptop", "enter", "space")
  tab = open_busy_page(has_touch_screen: way == "tap on a phone")
  for button in buttons_with_no_dialog(tab) {
    wait(600ms)
    if tab.is_disabled(button) { continue }
    tab.focus("Shelf")
    if way.starts_with("tap") { tab.tap(button) } else { tab.press_in(button, way) }
    expect (button, tab.is_focused("Word")) == (button, false)
  }
}

test "Enter takes the marked word after a click on the slider, the sheet or plain text" {
  set_time_limit(2m)
  tab = open_sample()
  tab.type("Word", "web ")
  tab.type("Distance", "100")
  target = each("Distance", stage, css("h1"))
  press_mouse_on(tab, target)
  expect tab.is_focused("Distance") == (target == "Distance")
  tab.press("enter")
  expect typed(tab, 2) == "  WEB ILL"
}

test "a click leaves a narrow window where it is, and selected text stays selected" {
  tab = open_sample()
  tab.resize(700, 900)
  before = tab.bounding_box(stage)
  tab.click("Step back")
  expect tab.is_focused("Word") and tab.bounding_box(stage) == before
  tab.double_click(css("h1"))
  expect not tab.is_focused("Word")
}
