// The page against a plain model of README.md's rules, which shares no code with it. This covers
// what no claim reaches: that each key is wired to its rule, and that Undo and a reload give back
// the same sheet.
import random
import test_tabs { BrowserTab, css }
import ../helpers {
  open_sample, row_figures, saved_sheet, sheet_figures, shown_tone, write_message,
}

with test_tabs

const columns = 30
const tried_words: List<Text> = ["I", "ME", "WEB", "ILL", "MEW", "MEMBER", "MMM"]
const letters_by_darkness: List<Text> = [" ", "IL", "JT", "CU", "", "", "AN", "DGR", "BE", "MW"]

type Key =
  | word
  | space
  | left
  | right
  | up
  | down
  | click
  | backspace
  | delete
  | clear
  | give
  | message
  | tone
  | false_start
  | undo
  | redo
  | reload

data Placed { start: Int, word: Text }

// The machine's words are worked out by hand, for the sample in helpers.tests.
// `best` and `words` leave out the message's, which are in `fixed`.
data Line {
  shades: Text,
  best: List<Placed>,
  words: List<Placed> = [],
  fixed: List<Placed> = [],
  is_machines: Bool = false,
}

// Each word of a message, with the row and column that it goes to, from 0. They're worked out by
// hand too, and each takes the place of one of the machine's words.
const messages: List<List<(Text, Int, Int)>> = [
  [],
  [("LIL", 1, 6)],
  [("MEE", 1, 2)],
  [("MUM", 0, 0)],
  [("LIL", 1, 6), ("MEM", 2, 27)],
  [("MEW", 0, 0), ("MEW", 1, 2), ("MEW", 2, 27)],
]

// The messages that go somewhere else at another tone. A separate search of every placing found
// these.
table places(message: Size, tone: Int) -> List<(Text, Int, Int)> {
  1 | 2        => [("LIL", 0, 4)]
  2 | -2 or -1 => [("MEE", 2, 27)]
  2 | 1 or 2   => [("MEE", 0, 0)]
  4 | 2        => [("LIL", 0, 4), ("MEM", 1, 2)]
  _ | _        => messages[message]
}

// The machine's four words, from that search too.
table machines_words(tone: Int) -> List<Text> {
  -2   => ["GAD", "RAN", "ILL", "ADD"]
  -1   => ["ERE", "EGG", "ILL", "BEE"]
  0    => ["MEW", "WEB", "ILL", "MEW"]
  1    => ["MEW", "MEW", "JUT", "MEW"]
  else => ["MEW", "MEW", "CUT", "MEW"]
}

// `message` is its place in `messages`.
data Desk { lines: List<Line>, row: Int = 0, column: Int = 0, message: Size = 0, tone: Int = 0 }

data Model { now: Desk, past: List<Desk> = [], future: List<Desk> = [], refused_tones: Int = 0 }

fn sample(tone: Int = 0) -> Desk {
  words = machines_words(tone)
  first = Placed { start: 0, word: words[0] }
  var lines = List.filled(27, Line { shades: "", best: [] })
  lines[0] = Line { shades: at_tone("989", tone), best: [first], words: [first], is_machines: true }
  lines[1] = Line {
    shades: at_tone("009880111", tone),
    best: [Placed { start: 2, word: words[1] }, Placed { start: 6, word: words[2] }],
  }

  lines[2] = Line {
    shades: at_tone("999", tone).pad_start(columns, fill: '0'),
    best: [Placed { start: 27, word: words[3] }],
  }

  Desk { lines, row: 1, column: 2, tone }
}

fn at_tone(shades: Str, tone: Int) -> Text {
  shades.bytes
    .map(digit => if digit == '0' { "0" } else { "{min(max(Int(digit) - '0' + tone, 1), 9)}" })
    .join("")
}

fn Placed.end(self) -> Int { @start + @word.size }

fn Placed.touches(self, others: [Placed]) -> Bool {
  others.any(other => other.start <= @end() and @start <= other.end())
}

fn text_of(words: [Placed]) -> Text {
  var text = ""
  for placed in words.sorted_by(it => it.start) { text = text.pad_end(placed.start) + placed.word }
  text.pad_end(columns)
}

fn Line.error_of(self, words: [Placed]) -> Int {
  shades = @shades.pad_end(columns, fill: '0')
  var error = 0
  for column, letter in text_of(words + @fixed).bytes {
    darkness = letters_by_darkness.find_where(it => it.bytes.has(letter)) else panic("no darkness")
    error += (darkness - (Int(shades[column]) - '0')).abs()
  }

  error
}

fn Line.counts(self) -> Bool {
  not @is_machines and not (@best.is_empty() and @words.is_empty())
}

fn Line.is_matched(self) -> Bool { @error_of(@words) == @error_of(@best) }

fn percent(lines: [Line]) -> Text {
  if lines.all(line => line.is_matched()) { return "100%" }
  gained = lines.sum(line => line.error_of([]) - line.error_of(line.words))
  if gained <= 0 { return "0%" }
  "{100 * gained / lines.sum(line => line.error_of([]) - line.error_of(line.best))}%"
}

fn Desk.go_to_row(edit self, row: Int) {
  @row = row.clamp(0, @lines.size - 1)
  @column = @lines[@row].shades.bytes.find_where(digit => digit != '0') else 0
}

fn Desk.type_word(edit self, word: Str) {
  new = Placed { start: @column, word }
  edit line = @lines[@row]
  if line.is_machines or word == "MMM" or new.end() > columns or new.touches(line.fixed) { return }
  line.words.retain(it => it.end() < new.start or new.end() < it.start)
  line.words.push(new)
  @column = min(new.end() + 1, columns)
}

// Returns false if there's no word in that column.
fn Desk.erase(edit self, column: Int) -> ignorable Bool {
  edit line = @lines[@row]
  if line.fixed.any(it => it.start <= column < it.end()) { return true }
  at = line.words.find_where(it => it.start <= column < it.end()) else return false
  if not line.is_machines { @column = line.words.remove(at).start }
  true
}

// Returns how many of the player's words it replaced.
fn Desk.follow_message_and_tone(edit self) -> Int {
  message = places(@message, @tone)
  var replaced = 0
  for number, plain in sample(tone: @tone).lines {
    edit line = @lines[number]
    line.shades = plain.shades
    fixed = message.filter(it => it.1 == number).map(it => Placed { start: it.2, word: it.0 })
    if not line.is_machines { replaced += line.words.count(it => it.touches(fixed)) }
    line.best = plain.best.filter(it => not it.touches(fixed))
    line.words = if line.is_machines {
      copy line.best
    } else {
      line.words.filter(it => not it.touches(fixed))
    }

    line.fixed = fixed
  }

  replaced
}

fn Desk.sheet(self) -> List<(Text, Text, Bool)> {
  @lines.map(line => (text_of(line.words), text_of(line.fixed), line.is_machines))
}

// Presses the key on the page and in the model. `pick` chooses the word or the column.
fn Model.press(edit self, tab: BrowserTab, key: Key, pick: Int) {
  before = copy @now
  edit now = @now
  match key {
    :word => {
      word = tried_words[pick % tried_words.size]
      tab.paste("Word", "{word} ")
      tab.press("escape")
      now.type_word(word)
    }
    :space | :right => {
      tab.press_in("Word", key.name)
      now.column = min(now.column + 1, columns)
    }
    :left => {
      tab.press_in("Word", "left")
      now.column = max(now.column - 1, 0)
    }
    :up | :down => {
      tab.press_in("Word", "page{key.name}")
      now.go_to_row(now.row + if key == :up { -1 } else { 1 })
    }
    :click => {
      now.column = max(now.column - 1 - pick % 6, 0)
      tab.click(css(".cell:nth-child({now.column + 1})"))
    }
    :backspace => {
      tab.press_in("Word", "backspace")
      if not now.erase(now.column - 1) { now.column = max(now.column - 1, 0) }
    }
    :delete => {
      tab.press_in("Word", "delete")
      now.erase(now.column)
    }
    :clear => if not now.lines[now.row].words.is_empty() or now.lines[now.row].is_machines {
      tab.click(if now.lines[now.row].is_machines { "Take over this row" } else { "Clear row" })
      now.lines[now.row] = Line { ..now.lines[now.row], words: [], is_machines: false }
      now.go_to_row(now.row)
    }
    :give => if not now.lines[now.row].is_machines {
      tab.click("Let the machine type it")
      edit line = now.lines[now.row]
      line = Line { ..line, words: line.best, is_machines: true }
    }
    :message => {
      now.message = pick % messages.size
      write_message(tab, messages[now.message].map(it => it.0.lower_ascii()).join(", "))
      replaced = now.follow_message_and_tone()
      without = sample(tone: now.tone).lines.sum(line => line.error_of(line.best))
      lowest = now.lines.sum(line => line.error_of(line.best))
      expect tab.texts(css(".forecast dd")) == ["{without}", "{lowest}", "{replaced}"]
      tab.click("Confirm")
    }
    // A press that would cost a typed word is refused.
    :tone => {
      is_darker = now.tone == -2 or (now.tone < 2 and pick % 2 == 0)
      tab.click(if is_darker { "Darker" } else { "Lighter" })
      now.tone += if is_darker { 1 } else { -1 }
      if now.follow_message_and_tone() > 0 {
        now = before
        expect tab.screen().contains("would move your message")
        tab.click("OK")
        @refused_tones += 1
      }
    }
    // Letters that are taken back change nothing, even if they were refused.
    :false_start => {
      tab.paste("Word", ["w", "web", "mmm "][pick % 3])
      tab.press(["ctrl+z", "meta+z"][pick % 2])
      expect tab.value("Word") == ""
    }
    :undo => {
      tab.press_in("Word", "ctrl+z")
      if @past.pop() is some(earlier) { @future.push(replace(edit now, earlier)) }
    }
    :redo => {
      tab.press_in("Word", "ctrl+y")
      if @future.pop() is some(later) { @past.push(replace(edit now, later)) }
    }
    :reload => {
      tab.reload()
      now.go_to_row(now.lines.find_where(line => not line.is_matched()) else 0)
      @past.clear()
      @future.clear()
    }
  }

  if key is not :undo | :redo and (@now.sheet() != before.sheet() or @now.tone != before.tone) {
    @past.push(before)
    @future.clear()
  }
}

fn Model.expect_shown(self, tab: BrowserTab) {
  line = @now.lines[@now.row]
  expect tab.texts(css(".row-number h2")) == ["Row {@now.row + 1}"]
  expect tab.count(css(".cell.caret:nth-child({@now.column + 1})"))
    == if @now.column < columns { 1 } else { 0 }
  score = if line.counts() { percent([line]) } else { "–" }
  expect row_figures(tab) == ["{line.error_of(line.words)}", "{line.error_of(line.best)}", score]

  expect tab.texts(css(".cell.fixed .sr-only")).join("") == text_of(line.fixed).replace(" ", "")

  expect tab.texts(css(".cell .shade")).join("") == line.shades.pad_end(columns, fill: '0')
  expect shown_tone(tab) == "Tone " + ["−2", "−1", "0", "+1", "+2"][@now.tone + 2]

  counted = @now.lines.filter(it => it.counts())
  matched = "{counted.count(it => it.is_matched())} of {counted.size}"
  expect sheet_figures(tab) == if counted.is_empty() { [] } else { [matched, percent(counted)] }
  expect tab.is_enabled("Undo") == not @past.is_empty()
  expect tab.is_enabled("Redo") == not @future.is_empty()

  // The sample is stored without the machine's words.
  starting = sample().lines
  for number, saved in saved_sheet(tab).rows {
    expected = @now.lines[number]
    expect saved.is_machines == expected.is_machines
    expect saved.shades == starting[number].shades.pad_end(columns, fill: '0')
    expect saved.is_machines or saved.text.pad_end(columns) == text_of(expected.words)
    expect (saved.fixed else "").pad_end(columns) == text_of(expected.fixed)
  }
}

// A session takes some seconds in Chromium, which is why the seeds are few and aren't generated.
test "the page agrees with a plain model, whatever is pressed" {
  set_time_limit(5m)
  var rng = random.new(each(0..5)), model = Model { now: sample() }
  tab = open_sample()
  tab.set_reduced_motion(true)
  for _ in 0..60 {
    // Most keys do little until there are words.
    key = if rng.chance(0.3) { Key.word } else { Key.all[rng.below(Key.all.size)] }
    model.press(tab, key, rng.below(1000))
    model.expect_shown(tab)
  }
}

test "it agrees with the model when messages come and go, in the rows that they go to" {
  set_time_limit(5m)
  var rng = random.new(each(5..8)), model = Model { now: sample() }
  tab = open_sample()
  tab.set_reduced_motion(true)
  for step in 0..50 {
    key = if step % 6 == 1 {
      Key.message
    } else if model.now.row > 2 {
      Key.up
    } else if rng.chance(0.3) {
      Key.word
    } else {
      Key.all[rng.below(Key.all.size)]
    }

    model.press(tab, key, rng.below(1000))
    model.expect_shown(tab)
  }
}

test "it agrees with the model when the tone moves a message about, among typed words" {
  set_time_limit(5m)
  var rng = random.new(each(8..11)), model = Model { now: sample() }
  tab = open_sample()
  tab.set_reduced_motion(true)

  // MEE leaves row 2 at any tone but 0, and WEB takes its place, so the way back is refused.
  way = rng.below(2)
  for (key, pick) in [(Key.message, 2), (Key.tone, way), (Key.word, 2), (Key.tone, 1 - way)] {
    model.press(tab, key, pick)
    model.expect_shown(tab)
  }

  expect model.refused_tones == 1
  for _ in 0..40 {
    key = if model.now.row > 2 {
      Key.up
    } else if rng.chance(0.4) {
      Key.tone
    } else {
      Key.all[rng.below(Key.all.size)]
    }

    model.press(tab, key, rng.below(1000))
    model.expect_shown(tab)
  }
}
