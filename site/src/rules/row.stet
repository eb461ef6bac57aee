// One row of the sheet: its strip of the picture, what's typed on it, and the machine's benchmark.
import ./benchmark { Attempt, best_attempt, is_best }
import ./ink { Shade, space, summed_differences }
import ./score { Score }
import ./spacing { Span, is_made_of, is_run, makes_room }
import ./vocabulary

pub type Typist = player | machine

pub type Refusal = machines_row | unknown_word | too_long

pub type Row {
  pub readonly shades: List<Shade>,
  pub readonly cells: List<u8>,
  pub readonly best: Attempt,
  pub readonly typist: Typist = :player,
}
  // A row never holds anything but whole words from the list.
  claim @cells.size == @shades.size and is_made_of(@cells, vocabulary.words)
  // The benchmark is the lowest error that the list allows.
  claim is_best(@best, @shades, vocabulary.words)
  claim if @typist == :machine { @cells == @best.cells }

pub fn Row.new(take shades: List<Shade>) -> Row {
  claim result.shades == shades and result.typist == :player
  claim result.cells == ink.blank(shades.size)

  (cells, best) = (ink.blank(shades.size), best_attempt(shades, vocabulary.words))
  Row { shades, cells, best }
}

pub spec fn Row.error(self) -> Int { summed_differences(@cells, @shades) }

// A space has no darkness, so bare paper is off by the whole of each shade.
pub spec fn Row.bare_error(self) -> Int { @shades.sum(shade => Int(shade)) }

// No words could do better, since the benchmark is the lowest error that the list allows.
pub spec fn Row.is_matched(self) -> Bool { @error() == @best.error }

// Whether the row counts toward the player's score. The machine's rows don't, and nor does one
// that's best left bare, unless it's been made worse.
pub spec fn Row.counts(self) -> Bool {
  @typist == :player and (@best.error < @bare_error() or @error() > @bare_error())
}

pub fn Row.score(self) -> Score {
  claim result.error == @error() and result.lowest == @best.error
  claim result.untyped == @bare_error()

  // No player is ever shown an error that's better than the "best possible".
  claim result.error >= result.lowest and result.untyped >= result.lowest

  Score {
    error: ink.error(@cells, @shades),
    lowest: @best.error,
    untyped: ink.error(ink.blank(@shades.size), @shades),
  }
}

pub fn Row.is_blank(self) -> Bool { @cells.all(letter => letter == space) }

pub fn Row.is_scored(self) -> Bool {
  claim result == @counts()

  // No mistake is hidden by leaving its row out.
  claim result or summed_differences(@cells, @shades) == @best.error

  score = @score()
  @typist == :player and (score.has_room() or not score.is_perfect())
}

// Where the picture begins, which is where the carriage returns to.
pub fn Row.margin(self) -> Size { @shades.find_where(shade => shade > 0) else 0 }

// The row is the player's, and the word is in the list and ends within the row.
pub spec fn Row.accepts(self, start: Int, letters: [u8]) -> Bool {
  opaque
  @typist == :player
    and vocabulary.words.any(word => word == letters)
    and start + letters.size <= @cells.size
}

pub fn Row.type_word(edit self, start: Size, letters: [u8]) fails Refusal {
  claim succeeds == old @accepts(start, letters)
  claim if fails { identical(self, old self) }
  claim if succeeds { @cells[start..start + letters.size] == letters }
  claim if succeeds { makes_room(old @cells, @cells, start, start + letters.size) }
  claim identical(self, Row { ..old self, cells: @cells })

  if @typist == :machine { fail Refusal.machines_row }
  word = vocabulary.find(letters) else fail Refusal.unknown_word
  if start + word.size > @cells.size { fail Refusal.too_long }
  proof spacing.stamping_leaves_words(@cells, start, word, vocabulary.words)
  @cells = spacing.stamped(@cells, start, word)
}

pub spec fn Row.has_letter(self, column: Int) -> Bool {
  0 <= column < @cells.size and @cells[column] != space
}

// The word that has a letter in this column.
pub fn Row.word_at(self, column: Size) -> Span? {
  claim (result is not none) == @has_letter(column)
  claim if result is some(word) {
    is_run(@cells, word.start, word.end) and word.start <= column < word.end
  }

  if column >= @cells.size or @cells[column] == space { return none }
  spacing.widened(@cells, Span { start: column, end: column })
}

pub fn Row.erase_word(edit self, column: Size) fails Refusal {
  claim fails == (old @typist == :machine and old @has_letter(column))
  claim if fails or not old @has_letter(column) { identical(self, old self) }

  // The word in that column goes, and every other word stays.
  claim if succeeds and old @has_letter(column) { makes_room(old @cells, @cells, column, column) }
  claim identical(self, Row { ..old self, cells: @cells })

  word = @word_at(column) else return
  if @typist == :machine { fail Refusal.machines_row }
  proof spacing.erasing_leaves_words(@cells, word, vocabulary.words)
  @cells = spacing.erased(@cells, word)
}

// Leaves the row blank, and the player's to type.
pub fn Row.clear(edit self) {
  claim @typist == :player and every letter in @cells { letter == space }
  claim @shades == old @shades and @best == old @best

  @cells = ink.blank(@shades.size)
  @typist = :player
}

pub fn Row.hand_to_machine(edit self) {
  claim @typist == :machine and @cells == old @best.cells
  claim @shades == old @shades and @best == old @best

  @cells = @best.cells
  @typist = :machine
}
