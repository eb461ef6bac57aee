import test_tabs { BrowserTab, css }
import ../helpers { on_shelf, open_on_touch_screen, open_sample, saved_sheet, sheet_figures, typed }

with test_tabs

test "the chosen sitter, size and share make the new sheet" {
  tab = open_sample()
  tab.click("New portrait")
  first_titles = tab.texts(css(".sitters button"))
  tab.click("Other sitters")
  titles = tab.texts(css(".sitters button"))
  expect titles.size == 6 and titles != first_titles

  tab.click(titles[4])
  tab.type("Size", "grand")
  tab.type("You type", "eyes")
  tab.click("Start typing")
  sheet = saved_sheet(tab)
  expect sheet.title == titles[4] and tab.texts(css(".progress h2")) == [titles[4]]
  expect sheet.rows.size == 54 and sheet.rows[0].shades.size == 60

  // The eyes are rows 22 to 28 of 54.
  expect tab.is_visible("Row 22") and sheet_figures(tab) == ["0 of 7", "0%"]
}

test "a new sheet starts up close with no letters left over, and Undo brings back the old one" {
  tab = open_sample()
  tab.type("Word", "web il")
  tab.type("Distance", "80")
  tab.click("New portrait")
  tab.click("Start typing")
  expect tab.value("Distance") == "0" and tab.value("Word") == ""
  expect saved_sheet(tab).rows.all(row => row.text.is_blank())
  tab.click("Undo")
  expect tab.is_visible("Sample") and typed(tab, 2) == "  WEB"
}

test "keys in the dialog don't reach the sheet, and Cancel leaves it as it was" {
  tab = open_sample()
  tab.type("Word", "web ")
  tab.click("New portrait")
  tab.press("m")
  tab.press("ctrl+z")
  tab.click("Cancel")
  expect tab.value("Word") == "" and typed(tab, 2) == "  WEB" and not tab.is_visible("Start typing")
}

test "with nothing to type, the machine does it all and the view steps back" {
  tab = open_sample()
  tab.set_reduced_motion(true)
  tab.click("New portrait")
  tab.type("You type", "nothing")
  tab.click("Start typing")
  expect saved_sheet(tab).rows.all(row => row.is_machines) and tab.value("Distance") == "100"
  expect tab.is_visible("No rows are yours to type. Pick one and take it over.")
}

test "the dialog says that the old sheet goes on the shelf, where it is after a reload" {
  tab = open_sample()
  tab.click("New portrait")
  expect tab.texts(css("footer small")) == ["The sheet that you’re on goes on the shelf."]
  tab.click("Start typing")
  tab.reload()
  expect tab.is_disabled("Undo") and on_shelf(tab) == ["Sample"]
}

test "on a small phone, The Clockmaker's name is whole, and the menus are above the footer" {
  tab = open_sample()
  tab.resize(360, 740)
  tab.click("New portrait")
  while not tab.has_text(css(".sitters"), "The Clockmaker") { tab.click("Other sitters") }
  footer = tab.bounding_box(css("footer"))
  match each("name", "menus") {
    "name" => expect not tab.overflows_horizontally(css(".sitters button"))
    else => expect tab.bounding_boxes(css("select")).all(menu => menu.y + menu.height <= footer.y)
  }
}

test "on any screen, every name is whole, and the menus are hidden by no gap" {
  set_time_limit(2m)
  (width, height) = each((320, 740), (360, 740), (390, 844), (560, 740), (1280, 720))
  tab = open_sample()
  tab.resize(width, height)
  tab.click("New portrait")
  var names = Set<Text>()
  while names.size < 16 {
    for name in tab.texts(css(".sitters button")) { names.add(name) }
    expect not tab.overflows_horizontally(css("dialog, .sitters button"))
    expect_menus_within_reach(tab)
    tab.click("Other sitters")
  }

  for source in ["Your sketch", "A photo"] {
    tab.click(source)
    expect not tab.overflows_horizontally(css("dialog"))
    expect_menus_within_reach(tab)
  }
}

test "with a finger's bigger controls, the menus are still in sight and wide enough" {
  tab = open_on_touch_screen(360, 740)
  tab.tap("New portrait")
  footer = tab.bounding_box(css("footer"))
  for menu in tab.bounding_boxes(css("select")) {
    expect menu.y + menu.height <= footer.y and menu.width > 200.0
  }
}

// The menus are in sight, unless the subject really takes up the room above them.
fn expect_menus_within_reach(tab: BrowserTab) {
  (menus, footer) = (tab.bounding_box(css(".options")), tab.bounding_box(css("footer")))
  subject = tab.bounding_boxes(css(".subject :is(button, canvas, p, small)"))
  expect menus.y + menus.height <= footer.y
    or subject.any(part => menus.y - (part.y + part.height) < 32.0)
}
