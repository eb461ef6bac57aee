// The whole portrait, as it's being typed.
import ./drawing { Drawing, Format }
import ./ink { space, summed_differences }
import ./row { Row }
import ./score { Score }

// How much of a new sheet is left for the player. The machine types the rest.
pub table Share | title: Str {
  eyes          | "Just the eyes"
  half          | "Every other row"
  whole         | "Every row"
  nothing       | "Nothing, just look"
}

fn Share.has(self, row: Int, rows: Int) -> Bool {
  match self {
    :eyes => rows * 14 / 36 <= row < rows * 19 / 36
    :half => row % 2 == 1
    :whole => true
    :nothing => false
  }
}

pub data Sheet { title: Text, format: Format, rows: List<Row> }

pub fn Sheet.new(title: Str, drawing: Drawing, format: Format, share: Share) -> Sheet {
  var rows = drawing.shades(format).map(shades => Row(shades))
  for number, edit row in rows {
    if not share.has(number, format.rows) { row.hand_to_machine() }
  }

  Sheet { title, format, rows }
}

// This is for the whole portrait, whoever typed it.
pub fn Sheet.score(self) -> Score {
  claim result.error == @rows.sum(row => row.error())
  claim result.lowest == @rows.sum(row => row.best.error)

  total_score(@rows)
}

fn total_score(rows: [Row]) -> Score {
  claim result.error == rows.sum(row => row.error())
  claim result.lowest == rows.sum(row => row.best.error)
  claim result.untyped == rows.sum(row => row.bare_error())

  // One row's lead can't make up for another's mistake.
  claim (result.error <= result.lowest) == rows.all(row => row.is_matched())

  score.total(rows.map(row => row.score()))
}

// How the player is doing, on the rows that count.
pub data Progress { rows: Int, begun: Int, matched: Int, score: Score }

pub fn Sheet.progress(self) -> Progress {
  spec counted = @rows.filter(row => row.counts())
  claim result.rows == counted.size
  claim result.begun == counted.count(row => row.cells.any(letter => letter != space))
  claim result.matched == counted.count(row => row.is_matched())
  claim result.score.error == counted.sum(row => row.error())
  claim result.score.lowest == counted.sum(row => row.best.error)
  claim result.score.untyped == counted.sum(row => row.bare_error())

  // It's perfect exactly when the player had something to type, and every row is matched.
  claim result.is_perfect() == (counted.size > 0 and @rows.all(row => row.is_matched()))

  // Nobody is praised for the machine's work.
  claim if @rows.all(row => row.typist == :machine) { not result.is_perfect() }

  // The player's score is 100% exactly when the sheet is called perfect.
  claim if result.rows > 0 {
    (result.score.error <= result.score.lowest) == result.is_perfect()
  }

  // A sheet is never called perfect while words could do better on any row of it.
  claim if result.is_perfect() {
    every row in @rows { summed_differences(row.cells, row.shades) == row.best.error }
  }

  scored = @rows.filter(row => row.is_scored())
  prove scored == counted
  prove scored.count(row => row.score().is_perfect()) == counted.count(row => row.is_matched())
  prove (counted.count(row => row.is_matched()) == counted.size)
    == counted.all(row => row.is_matched())
  prove every row in @rows { row.is_matched() or counted.has(row) }
  prove counted.all(row => row.is_matched()) == @rows.all(row => row.is_matched())
  Progress {
    rows: scored.size,
    begun: scored.count(row => not row.is_blank()),
    matched: scored.count(row => row.score().is_perfect()),
    score: total_score(scored),
  }
}

pub fn Progress.is_perfect(self) -> Bool { @rows > 0 and @matched == @rows }

// The first row, from this one down, that the player could still do better on.
pub fn Sheet.next_to_improve(self, from: Size) -> Size? {
  claim if result is some(number) {
    from <= number < @rows.size and not @rows[number].is_matched()
  }

  claim every number in from..(result else @rows.size) { @rows[number].is_matched() }

  for number in from..@rows.size {
    if not @rows[number].score().is_perfect() { return number }
  }

  none
}

pub fn Sheet.text(self) -> Text {
  @rows.map(row => row.cells.trim_end().utf8_lossy()).join("\n")
}
