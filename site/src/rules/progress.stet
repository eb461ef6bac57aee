// How the player is doing, on the rows that count.
import ./ink { summed_differences }
import ./score { Score }
import ./sheet { Sheet, total_score }

pub data Progress { rows: Int, begun: Int, matched: Int, score: Score }

pub fn Progress.new(sheet: Sheet) -> Progress {
  spec counted = sheet.rows.filter(row => row.counts())
  claim result.rows == counted.size
  claim result.begun == counted.count(row => row.cells != row.fixed)
  claim result.matched == counted.count(row => row.is_matched())
  claim result.score.error == counted.sum(row => row.error())
  claim result.score.lowest == counted.sum(row => row.best.error)
  claim result.score.untyped == counted.sum(row => row.bare_error())

  // It's perfect exactly when the player had something to type, and every row is matched.
  claim result.is_perfect() == (counted.size > 0 and sheet.rows.all(row => row.is_matched()))

  // Nobody is praised for the machine's work.
  claim if sheet.rows.all(row => row.typist == :machine) { not result.is_perfect() }

  // The player's score is 100% exactly when the sheet is called perfect.
  claim if result.rows > 0 {
    (result.score.error <= result.score.lowest) == result.is_perfect()
  }

  // A sheet is never called perfect while words could do better on any row of it.
  claim if result.is_perfect() {
    every row in sheet.rows { summed_differences(row.cells, row.shades) == row.best.error }
  }

  scored = sheet.rows.filter(row => row.is_scored())

  // A row that doesn't count is matched, so all rows are matched if those that count are.
  prove scored == counted
  prove scored.count(row => row.score().is_perfect()) == counted.count(row => row.is_matched())
  prove (counted.count(row => row.is_matched()) == counted.size)
    == counted.all(row => row.is_matched())
  prove every row in sheet.rows { row.is_matched() or counted.has(row) }
  prove counted.all(row => row.is_matched()) == sheet.rows.all(row => row.is_matched())
  Progress {
    rows: scored.size,
    begun: scored.count(row => not row.is_blank()),
    matched: scored.count(row => row.score().is_perfect()),
    score: total_score(scored),
  }
}

pub fn Progress.is_perfect(self) -> Bool { @rows > 0 and @matched == @rows }
