import test_tabs { BrowserTab, css, open_blank_tab, open_tab, role, wait }
import ./helpers { open_sample, stage, typed }

with test_tabs

test "the first screen has five rows to type, and the field is ready for them" {
  tab = open_tab("/")
  expect tab.is_visible("Cover the blue with words: 5 rows are yours.")
  expect tab.is_visible("Row 15") and tab.is_focused("Word")
}

test "the page fits a phone and a small laptop" {
  tab = open_sample()
  for width in [360, 900, 1024] {
    tab.resize(width, 740)
    for part in ["html", ".desk", "[role=listbox]", "section > dl:has(.shade)"] {
      expect not tab.overflows_horizontally(css(part))
    }
  }
}

test "nothing that's pressed at random breaks the page" {
  set_time_limit(3m)
  tab = open_sample()
  tab.set_reduced_motion(true)
  tab.run_random_steps(80)
  expect tab.count(css("#stage")) == 1
}

// Every kind of button has something to do here, and a toast's are among them. Undo and Redo are
// enabled, and Darker is disabled.
fn open_busy_page(has_touch_screen: Bool = false) -> BrowserTab {
  tab = open_blank_tab()
  if has_touch_screen { tab.add_touch_screen() }
  open_sample().close()
  tab.visit("/")
  tab.set_reduced_motion(true)
  for _ in 0..2 { tab.click("Darker") }
  tab.set_storage_full(true)
  tab.type("Word", "web ill ")
  tab.press_in("Word", "ctrl+z")
  wait(1s)
  tab
}

// This fails if it misses any, so a button that's added later is tried too.
fn button_names(tab: BrowserTab) -> List<Text> {
  var names = List<Text>()
  for place in 1..=9 {
    for parent in [".toolbar", ".distance", ".tone", ".row-number", ".keys", ".desk > .row"] {
      button = css("{parent} > button:nth-of-type({place})")
      if tab.count(button) == 1 { names.push(tab.name_of(button)) }
    }
  }

  names += ["Try again", "Dismiss"]
  expect names.size == tab.count(css("button:not([role=option])"))
  names.filter(name => name is not "Message" | "Shelf" | "New portrait")
}

// Unlike `click`, this presses a disabled button too, as a person may.
fn press_mouse_on(tab: BrowserTab, target: Str) {
  box = tab.bounding_box(target)
  tab.point_at(target, box.width / 2.0, box.height / 2.0)
  tab.pointer_down()
  tab.pointer_up()
}

test "after a mouse click on any button that opens no dialog, the field has the keys" {
  set_time_limit(3m)
  tab = open_busy_page()
  for name in button_names(tab) {
    wait(600ms)
    tab.focus("Shelf")
    press_mouse_on(tab, role(:button, name))
    expect (name, tab.is_focused("Word")) == (name, true)
  }
}

test "no tap on a button brings up the keyboard, and no key takes the focus from one" {
  set_time_limit(3m)
  way = each("tap on a phone", "tap on a laptop", "enter", "space")
  tab = open_busy_page(has_touch_screen: way == "tap on a phone")
  for name in button_names(tab) {
    wait(600ms)
    button = role(:button, name)
    if tab.count(button) != 1 or tab.is_disabled(button) { continue }
    tab.focus("Shelf")
    if way.starts_with("tap") { tab.tap(button) } else { tab.press_in(button, way) }
    expect (name, tab.is_focused("Word")) == (name, false)
  }
}

test "Enter takes the marked word after a click on the slider, the sheet or plain text" {
  set_time_limit(2m)
  tab = open_sample()
  tab.type("Word", "web ")
  tab.type("Distance", "100")
  target = each("Distance", stage, css("h1"))
  press_mouse_on(tab, target)
  expect tab.is_focused("Distance") == (target == "Distance")
  tab.press("enter")
  expect typed(tab, 2) == "  WEB ILL"
}
