// The whole portrait, as it's being typed.
import ./drawing { Drawing, Format }
import ./ink { summed_differences }
import ./row { Row }
import ./score { Score }

// How much of a new sheet is left for the player. The machine types the rest.
pub table Share | title: Str {
  eyes          | "Just the eyes"
  half          | "Every other row"
  whole         | "Every row"
  nothing       | "Nothing, just look"
}

fn Share.has(self, row: Int, rows: Int) -> Bool {
  match self {
    :eyes => rows * 14 / 36 <= row < rows * 19 / 36
    :half => row % 2 == 1
    :whole => true
    :nothing => false
  }
}

pub data Sheet { title: Text, format: Format, rows: List<Row> }

pub fn Sheet.new(title: Str, drawing: Drawing, format: Format, share: Share) -> Sheet {
  var rows = drawing.shades(format).map(shades => Row(shades))
  for number, edit row in rows {
    if not share.has(number, format.rows) { row.hand_to_machine() }
  }

  Sheet { title, format, rows }
}

// This is for the whole portrait, whoever typed it.
pub fn Sheet.score(self) -> Score { score.total(@rows.map(row => row.score())) }

// How the player is doing, on the rows that count.
pub data Progress { rows: Int, begun: Int, matched: Int, score: Score }

pub fn Sheet.progress(self) -> Progress {
  // A sheet is never called perfect while words could do better on any row of it.
  claim if result.is_perfect() {
    every row in @rows { summed_differences(row.cells, row.shades) == row.best.error }
  }

  scored = @rows.filter(row => row.is_scored())
  Progress {
    rows: scored.size,
    begun: scored.count(row => not row.is_blank()),
    matched: scored.count(row => row.score().is_perfect()),
    score: score.total(scored.map(row => row.score())),
  }
}

pub fn Progress.is_perfect(self) -> Bool { @rows > 0 and @matched == @rows }

// The first row, from this one down, that the player could still do better on.
pub fn Sheet.next_to_improve(self, from: Size) -> Size? {
  for number in from..@rows.size {
    if not @rows[number].score().is_perfect() { return number }
  }

  none
}

pub fn Sheet.text(self) -> Text {
  @rows.map(row => row.cells.trim_end().utf8_lossy()).join("\n")
}
