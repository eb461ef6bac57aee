// What the page tests share. A test that has a second tab, real or faked, goes in tabs/. Any other
// goes beside the file that it's about.
import json
import test_tabs { BrowserTab, TestColor, becomes_true, css, open_blank_tab, wait }
import ./rules/saved { SavedRow, SavedSheet }

pub const stage = css("#stage")

// The color at a point of the stage, which is 800 units square.
pub fn stage_color(tab: BrowserTab, x: F64, y: F64) -> TestColor {
  zoom = tab.bounding_box(stage).width / 800.0
  tab.color_at(stage, x * zoom, y * zoom)
}

// The average along a short strip, since any one point may fall in a space between words.
pub fn lightness(tab: BrowserTab, x: F64, y: F64) -> Int {
  var total = 0
  for step in -3..=3 { total += stage_color(tab, x + 4.0 * F64(step), y).r }
  total / 7
}

// A miniature whose answers can be worked out by hand. Row 1 is the machine's. In row 2, WEB and
// ILL are exact fits. In row 3, MEW is off by 1 at the right edge. The other rows are bare.
pub fn open_sample() -> BrowserTab {
  var rows = List.filled(27, sample_row(""))
  rows[0] = SavedRow { ..sample_row("989"), is_machines: true }
  rows[1] = sample_row("009880111")
  rows[2] = sample_row("999".pad_start(30, fill: '0'))
  open_rows(rows)
}

// The rows are saved as the first version of the page saved them. Tabs share a sheet unless their
// browsers have different names.
pub fn open_rows(rows: [SavedRow], browser: Str = "tab") -> BrowserTab {
  tab = open_blank_tab(browser: browser)
  tab.store(:local, "sheet", json.encode(SavedSheet { title: "Sample", rows }))
  tab.visit("/")
  tab
}

pub fn open_on_touch_screen(width: Int, height: Int) -> BrowserTab {
  tab = open_blank_tab()
  tab.add_touch_screen()
  tab.resize(width, height)
  tab.visit("/")
  tab
}

pub fn sample_row(shades: Str, text: Str = "") -> SavedRow {
  SavedRow { shades: shades.pad_end(30, fill: '0'), text, is_machines: false }
}

// The row's error, the machine's best and the score.
pub fn row_figures(tab: BrowserTab) -> List<Text> { tab.texts(css(".desk .figures dd")) }

// The rows matched and the player's score.
pub fn sheet_figures(tab: BrowserTab) -> List<Text> { tab.texts(css(".progress dd")) }

pub fn has_errors(tab: BrowserTab, yours: Int, machines: Int) -> Bool {
  tab.attribute(stage, "aria-label")
    == "Your sheet, whose error is {yours}. The machine’s is {machines}."
}

pub fn shown_tone(tab: BrowserTab) -> Text { tab.texts(css(".tone output")).join("") }

pub fn is_warning(tab: BrowserTab) -> Bool {
  tab.is_visible("Your changes couldn't be saved on this device.")
}

pub fn says_separate(tab: BrowserTab) -> Bool { tab.screen().contains("a separate portrait") }

pub fn stored_text(tab: BrowserTab, name: Str) -> Text {
  tab.stored(:unsent, name) else panic("nothing has been saved as {name}")
}

// Where the portrait in hand is saved.
pub fn key_in_hand(tab: BrowserTab) -> Text {
  order = json.parse(stored_text(tab, "portraits"))
  "portrait/{order.at("recent").item(0).text()}"
}

pub fn decoded(text: Str) -> SavedSheet {
  json.try_decode<SavedSheet>(text) else panic("that isn't a saved sheet")
}

// Until the page has saved something, this is the sheet that `open_rows` stored.
pub fn saved_sheet(tab: BrowserTab) -> SavedSheet {
  if tab.stored(:unsent, "portraits") is none {
    return decoded(tab.stored(:local, "sheet") else "")
  }

  decoded(stored_text(tab, key_in_hand(tab)))
}

// Fakes a save that this tab didn't make: another tab's, or one that comes back after a crash. It's
// of the sheet in hand, unless `name` is another's. This returns the text that it saved.
pub fn save_elsewhere(
  tab: BrowserTab,
  change: fn(edit SavedSheet),
  is_heard: Bool = true,
  name: Text? = none,
) -> ignorable Text {
  saved_as = name else key_in_hand(tab)
  var sheet = decoded(stored_text(tab, saved_as))
  change(edit sheet)
  text = json.encode(sheet)
  tab.store(:unsent, saved_as, text, is_heard: is_heard)
  text
}

// Where the portrait that was in hand is saved, and the text that both portraits had at the swap.
pub data Swap { ours: Text, text: Text }

pub const their_key = "portrait/theirs"

// Fakes another tab's starting a portrait that has the same title, picture and words as this one's.
pub fn swap_elsewhere(tab: BrowserTab, is_heard: Bool = true) -> Swap {
  ours = key_in_hand(tab)
  text = stored_text(tab, ours)
  tab.store(:unsent, their_key, text, is_heard: is_heard)
  tab.store(:unsent, "portraits", `{"recent":["theirs"]}`, is_heard: is_heard)
  Swap { ours, text }
}

pub fn Swap.are_both_unchanged(self, tab: BrowserTab) -> Bool {
  stored_text(tab, their_key) == @text and stored_text(tab, @ours) == @text
}

// Opens the dialog and writes in it, but doesn't confirm.
pub fn write_message(tab: BrowserTab, text: Str) {
  tab.click("Message")
  tab.type("Your words", text)
  wait(500ms)
}

pub fn set_message(tab: BrowserTab, text: Str) {
  write_message(tab, text)
  tab.click("Confirm")
}

// The rows of the sheet as they're copied, with the message in them.
pub fn copied_rows(tab: BrowserTab) -> List<Text> {
  tab.click("Copy the words")
  text = tab.copied() else panic("nothing was copied")
  text.split('\n').list().map(row => copy row)
}

// What's saved for a row, which is counted from 1 as it is on the page.
pub fn typed(tab: BrowserTab, row: Int) -> Text {
  sheet = saved_sheet(tab)
  copy sheet.rows[row - 1].text.trim_end()
}

// Starts a miniature, which is the quickest size, and returns its title.
pub fn start_portrait(tab: BrowserTab, sitter: Int = 0) -> ignorable Text {
  tab.click("New portrait")
  title = copy tab.texts(css(".sitters button"))[sitter]
  tab.click(title)
  tab.type("Size", "miniature")
  tab.click("Start typing")
  title
}

pub fn title_in_hand(tab: BrowserTab) -> Text { copy tab.texts(css(".progress h2"))[0] }

// Opens the shelf, and waits for its sheets to be scored.
pub fn show_shelf(tab: BrowserTab) {
  tab.click("Shelf")
  expect becomes_true(2s, () => tab.count(css(".shelf [aria-busy=true]")) == 0)
}

// Looks at the shelf, and gives the texts of these parts of its entries.
pub fn on_shelf(tab: BrowserTab, parts: Str = "h3") -> List<Text> {
  show_shelf(tab)
  texts = tab.texts(css(".shelf li :is({parts})"))
  tab.click("Close")
  texts
}

// A selector for the shelf's entry in this place, which is counted from 1.
pub fn entry(place: Int) -> Text { ".shelf :nth-child({place} of .entry)" }

pub fn shelf_button(place: Int, label: Str) -> Text { css("{entry(place)} button", text: label) }

pub fn open_from_shelf(tab: BrowserTab, place: Int) {
  show_shelf(tab)
  tab.click(shelf_button(place, "Open"))
}

pub fn remove_from_shelf(tab: BrowserTab, place: Int) {
  show_shelf(tab)
  tab.click(shelf_button(place, "Remove"))
  tab.click("Remove for good")
  tab.click("Close")
}
