// The dialog in which the player writes a message for the sheet in hand.
import ../rules/message { Flaw }
import ../rules/placing { Placing, Survey }
import ./easel
import ./seat

pub var is_open = false
pub var text = ""

// The text that the figures are for. A long message takes a moment to place, which would be felt at
// each key, so it waits for a pause in the typing.
var settled = ""
pub live is_settled = @settled == @text

const most_quick_words = 10

// The portrait that the text is meant for.
var portrait = ""

// Whether Confirm did nothing, since another tab had got there first.
pub var is_overtaken = false

// A survey takes a moment, so there's one for as long as the dialog is open on the same picture.
live picture = if @is_open { easel.sheet.picture() } else { [] }
live survey = Survey(@picture)

pub type Proposal = placed(Placing) | refused(Text)

pub live proposal = propose(@survey, @settled)

// What the player sees before confirming. There's only the first figure until it's been placed.
pub data Forecast { without: Int, with_it: Int? = none, replaced: Int? = none }

live error_without = (@survey.place([]) else panic("no words always fit")).error

pub live forecast = match @proposal {
  :placed(placing) if @is_open and @is_settled => Forecast {
    without: @error_without,
    with_it: placing.error,
    replaced: easel.sheet.words_in_way_of(placing).size,
  }
  else => Forecast { without: @error_without }
}

fn propose(survey: Survey, written: Str) -> Proposal {
  words = message.read(written) catch flaw { return :refused(explain(flaw)) }
  if survey.place(words) is some(placing) { return :placed(placing) }
  columns = survey.columns()
  :refused(match words.first_where(word => word.size > columns) {
    some(word) =>
      "{word.utf8_lossy()} can’t fit. It has {word.size} letters, and a row has {columns}."
    none => "That can’t fit. It needs more rows than the sheet has, since words never break."
  })
}

table explain(flaw: Flaw) -> Text {
  :digit(digit)           => "“{digit}” is a digit, and the typewriter has only the letters A to Z."
  :foreign_letter(letter) => "“{letter}” isn’t one of the letters A to Z."
  :too_many_words(count)  => "That’s {count} words, and a message can have {message.most_words}."
}

pub fn open() {
  easel.catch_up()
  @portrait = easel.in_hand.id
  @text = message.text(easel.sheet.message)
  settle()
  @is_overtaken = false
  @is_open = true
}

pub fn close() {
  @is_open = false
  write("")
}

pub fn write(to: Text) {
  @text = to
  @is_overtaken = false
  if @text.words().list().size <= most_quick_words { settle() }
}

pub fn settle() { @settled = @text }

task settle_after_pause {
  run while not @is_settled
  restart on @text

  await sleep(400ms)
  settle()
}

// It goes ahead only on the portrait that it was written for, and with the figures that were shown.
pub fn confirm() {
  if not @is_settled { return }
  shown = copy @forecast
  easel.catch_up()
  @is_overtaken = easel.in_hand.id != @portrait or @forecast != shown
  @portrait = easel.in_hand.id
  if @is_overtaken { return }
  :placed(placing) = copy @proposal else return
  easel.change((edit typewriter) => typewriter.set_message(placing)) catch _ {
    @is_overtaken = true
    return
  }

  close()
  seat.sit_down()
}
