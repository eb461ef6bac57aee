// How close some typing is to the machine's, for one row or for several together.

// `untyped` is the error that bare paper would have.
pub data Score { error: Int = 0, lowest: Int = 0, untyped: Int = 0 }

pub fn Score.is_perfect(self) -> Bool { @error <= @lowest }

// Whether words can do any better than bare paper.
pub fn Score.has_room(self) -> Bool { @lowest < @untyped }

// How much of the way the typing has come, from bare paper to the machine's attempt.
pub fn Score.percent(self) -> Int {
  claim 0 <= result <= 100

  // It's rounded down, so that a near miss is never shown as a full score.
  claim (result == 100) == (@error <= @lowest)
  claim if @lowest < @error < @untyped {
    result == 100 * (@untyped - @error) / (@untyped - @lowest)
  }

  claim if @error > @lowest and @error >= @untyped { result == 0 }

  if @is_perfect() { return 100 }
  if @error >= @untyped { return 0 }
  100 * (@untyped - @error) / (@untyped - @lowest)
}

// Lowering the error never lowers the score.
pub proof fn better_typing_scores_no_less(score: Score, lower_error: Int) {
  require lower_error <= score.error
  claim Score { ..score, error: lower_error }.percent() >= score.percent()
}

pub fn total(scores: [Score]) -> Score {
  Score {
    error: scores.sum(score => score.error),
    lowest: scores.sum(score => score.lowest),
    untyped: scores.sum(score => score.untyped),
  }
}
