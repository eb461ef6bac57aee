// One row of the sheet: its strip of the picture, what's typed on it, and the machine's benchmark.
import ./benchmark { Attempt, best_attempt, is_best }
import ./ink { Shade, space, summed_differences }
import ./score { Score }
import ./spacing { Span, gives_way, has_clash, is_clear, is_made_of, is_run, makes_room }
import ./vocabulary

pub type Typist = player | machine

pub type Refusal = machines_row | unknown_word | too_long | meets_message | message_word

pub type Row {
  pub readonly shades: List<Shade>,
  pub readonly cells: List<u8>,
  // The message words alone, in their columns. They're in `cells` too.
  pub readonly fixed: List<u8>,
  pub readonly best: Attempt,
  pub readonly typist: Typist = :player,
}
  // A row always holds its message words, and nothing else but whole words from the list.
  claim @cells.size == @shades.size and is_made_of(@cells, @fixed, vocabulary.words)
  // The benchmark is the lowest error that the list allows around the message words.
  claim is_best(@best, @shades, @fixed, vocabulary.words)
  claim if @typist == :machine { @cells == @best.cells }

pub fn Row.new(take shades: List<Shade>) -> Row {
  claim result.shades == shades and result.typist == :player
  claim result.cells == ink.blank(shades.size) and result.fixed == result.cells

  fixed = ink.blank(shades.size)
  best = best_attempt(shades, fixed, vocabulary.words)
  Row { shades, cells: fixed, fixed, best }
}

pub spec fn Row.error(self) -> Int { summed_differences(@cells, @shades) }

// A row with only its message words is bare paper.
pub spec fn Row.bare_error(self) -> Int { summed_differences(@fixed, @shades) }

// No words could do better, since the benchmark is the lowest error that the list allows.
pub spec fn Row.is_matched(self) -> Bool { @error() == @best.error }

// Whether the row counts toward the player's score. The machine's rows don't, and nor does one
// that's best left bare, unless it's been made worse.
pub spec fn Row.counts(self) -> Bool {
  @typist == :player and (@best.error < @bare_error() or @error() > @bare_error())
}

pub fn Row.score(self) -> Score {
  claim result.error == @error() and result.lowest == @best.error
  claim result.untyped == @bare_error()

  // No player is ever shown an error that's better than the "best possible".
  claim result.error >= result.lowest and result.untyped >= result.lowest

  Score {
    error: ink.error(@cells, @shades),
    lowest: @best.error,
    untyped: ink.error(@fixed, @shades),
  }
}

pub fn Row.is_blank(self) -> Bool { @cells == @fixed }

// The typist's words, without the message's.
pub spec fn Row.typed_cells(self) -> List<u8> {
  range_list(0, @cells.size)
    .map(column => if @fixed[column] == space { @cells[column] } else { space })
}

pub fn Row.typed(self) -> List<u8> {
  claim result == @typed_cells()

  spacing.without_message(@cells, @fixed)
}

pub fn Row.is_scored(self) -> Bool {
  claim result == @counts()

  // No mistake is hidden by leaving its row out.
  claim result or summed_differences(@cells, @shades) == @best.error

  score = @score()
  @typist == :player and (score.has_room() or not score.is_perfect())
}

// Where the picture begins, which is where the carriage returns to.
pub fn Row.margin(self) -> Size { @shades.find_where(shade => shade > 0) else 0 }

// The most letters that a word can have here.
pub fn Row.room_at(self, start: Size) -> Size { spacing.room_at(@fixed, start) }

// The row is the player's, and the word is in the list, ends within the row, and keeps clear of the
// message.
pub spec fn Row.accepts(self, start: Int, letters: [u8]) -> Bool {
  opaque
  @typist == :player
    and vocabulary.words.any(word => word == letters)
    and start + letters.size <= @cells.size
    and is_clear(@fixed, start, start + letters.size)
}

pub fn Row.type_word(edit self, start: Size, letters: [u8]) fails Refusal {
  claim succeeds == old @accepts(start, letters)
  claim if fails { identical(self, old self) }
  claim if succeeds { @cells[start..start + letters.size] == letters }
  claim if succeeds { makes_room(old @cells, @cells, start, start + letters.size) }
  claim identical(self, Row { ..old self, cells: @cells })

  if @typist == :machine { fail Refusal.machines_row }
  word = vocabulary.find(letters) else fail Refusal.unknown_word
  if start + word.size > @cells.size { fail Refusal.too_long }
  if word.size > @room_at(start) { fail Refusal.meets_message }
  proof spacing.stamping_leaves_words(@cells, start, word, @fixed, vocabulary.words)
  @cells = spacing.stamped(@cells, start, word)
}

pub spec fn Row.has_letter(self, column: Int) -> Bool {
  0 <= column < @cells.size and @cells[column] != space
}

// This column has a letter that the player can't erase: the message's, or the machine's.
pub spec fn Row.is_locked(self, column: Int) -> Bool {
  @has_letter(column) and (@typist == :machine or @fixed[column] != space)
}

// The word that has a letter in this column.
pub fn Row.word_at(self, column: Size) -> Span? {
  claim (result is not none) == @has_letter(column)
  claim if result is some(word) {
    is_run(@cells, word.start, word.end) and word.start <= column < word.end
  }

  if column >= @cells.size or @cells[column] == space { return none }
  spacing.widened(@cells, Span { start: column, end: column })
}

pub fn Row.erase_word(edit self, column: Size) fails Refusal {
  claim fails == old @is_locked(column)
  claim if fails or not old @has_letter(column) { identical(self, old self) }

  // The word in that column goes, and every other word stays.
  claim if succeeds and old @has_letter(column) { makes_room(old @cells, @cells, column, column) }
  claim identical(self, Row { ..old self, cells: @cells })

  word = @word_at(column) else return
  if @fixed[column] != space { fail Refusal.message_word }
  if @typist == :machine { fail Refusal.machines_row }
  proof spacing.run_is_fixed_or_clear(@cells, word.start, word.end, @fixed, vocabulary.words)
  proof spacing.erasing_leaves_words(@cells, word, @fixed, vocabulary.words)
  @cells = spacing.erased(@cells, word)
}

// Leaves the row with only its message words, and the player's to type.
pub fn Row.clear(edit self) {
  claim @typist == :player and @cells == @fixed
  claim @shades == old @shades and @fixed == old @fixed and @best == old @best

  @cells = @fixed
  @typist = :player
}

pub fn Row.hand_to_machine(edit self) {
  claim @typist == :machine and @cells == old @best.cells
  claim @shades == old @shades and @fixed == old @fixed and @best == old @best

  @cells = @best.cells
  @typist = :machine
}

// Puts these shades and message words in place of the row's own. The machine types its row afresh.
pub fn Row.refit(edit self, shades: [Shade], fixed: [u8]) {
  require shades.size == fixed.size == @shades.size
  claim @fixed == fixed and @shades == shades and @typist == old @typist
  claim if @typist == :player { gives_way(old @typed_cells(), @cells, fixed) }

  if shades == @shades and fixed == @fixed { return }
  typed = @typed()
  proof spacing.typed_words_are_listed(@cells, typed, @fixed, vocabulary.words)
  kept = spacing.with_message(typed, fixed)
  proof spacing.giving_way_leaves_words(typed, kept, fixed, vocabulary.words)
  @shades = shades
  @fixed = fixed
  @best = best_attempt(shades, fixed, vocabulary.words)
  @cells = if @typist == :machine { @best.cells } else { kept }
}

// A word of the player's overlaps or runs into one of these message words.
pub spec fn Row.is_in_way_of(self, fixed: [u8]) -> Bool {
  @typist == :player and has_clash(@typed_cells(), fixed)
}

// The player's words that `refit` would replace, from left to right. The machine's don't count.
pub fn Row.words_in_way_of(self, fixed: [u8]) -> List<Span> {
  require fixed.size == @shades.size
  claim result.is_empty() == not @is_in_way_of(fixed)

  if @typist == :machine { return [] }
  typed = @typed()
  var words = List<Span>()
  for column, letter in typed {
    invariant words.is_empty() == every earlier in 0..column {
      typed[earlier] == space or not spacing.is_reserved(fixed, earlier)
    }

    if letter == space or spacing.room_at(fixed, column) > 0 { continue }
    word = spacing.widened(typed, Span { start: column, end: column })
    if words.last() != word { words.push(word) }
  }

  words
}
