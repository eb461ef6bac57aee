// Why a plan can be typed, and can't be beaten. Nothing here is built into the page.
part of plan

// These are the closest listed words of each length, at the first of these cells.
pub spec fn are_closest(closest: [Suggestion], shades: [Shade], words: [Word]) -> Bool {
  every offer in closest {
    is_listed(offer.word.bytes, words)
      and offer.word.size <= shades.size
      and offer.error == summed_differences(offer.word.bytes, shades)
  }
    and every word in words {
      if word.size <= shades.size {
        any offer in closest {
          offer.word.size == word.size and offer.error <= summed_differences(word, shades)
        }
      }
    }
}

pub spec fn is_surveyed(closest: [List<Suggestion>], shades: [Shade], words: [Word]) -> Bool {
  closest.size == shades.size
    and every start in 0..shades.size { are_closest(closest[start], shades[start..], words) }
}

spec fn is_listed(word: [u8], words: [Word]) -> Bool {
  claim if result {
    word.size > 0 and every letter in word { letter != space }
  }

  any listed in words { listed == word }
}

// An error that's none stands for words that don't fit, which is worse than any.
pub spec fn is_at_most(error: Int?, limit: Int?) -> Bool {
  most = limit else return true
  error is some(found) and found <= most
}

// A legal row that has all but the last `left` words of the message.
pub spec data Way { cells: List<u8>, fixed: List<u8>, left: Int }

pub spec fn is_way(way: Way, shades: [Shade], message: [MessageWord], words: [Word]) -> Bool {
  way.cells.size == shades.size
    and is_made_of(way.cells, way.fixed, words)
    and 0 <= way.left <= message.size
    and words_in(way.fixed) == message[..message.size - way.left]
}

pub spec fn cost(way: Way, shades: [Shade], below: [Int?]) -> Int? {
  summed_differences(way.cells, shades) + try (try below.get(way.left))
}

pub spec fn way_of(plan: Plan) -> Way {
  Way { cells: plan.cells, fixed: plan.fixed, left: plan.left }
}

// The plan can be typed, and its error is right.
pub spec fn is_fair(
  found: Plan?,
  shades: [Shade],
  message: [MessageWord],
  below: [Int?],
  words: [Word],
) -> Bool {
  if found is some(plan) {
    is_way(way_of(plan), shades, message, words) and cost(way_of(plan), shades, below) == plan.error
  }
}

pub spec fn is_unbeaten(
  error: Int?,
  shades: [Shade],
  message: [MessageWord],
  below: [Int?],
  words: [Word],
) -> Bool {
  every way: Way {
    if is_way(way, shades, message, words) { is_at_most(error, cost(way, shades, below)) }
  }
}

pub spec fn is_best_plan(
  found: Plan?,
  shades: [Shade],
  message: [MessageWord],
  below: [Int?],
  words: [Word],
) -> Bool {
  opaque
  is_fair(found, shades, message, below, words)
    and is_unbeaten(found?.error, shades, message, below, words)
}

// endings[n] is the best plan for the last n cells.
spec fn are_best_endings(
  endings: [Plan?],
  shades: [Shade],
  message: [MessageWord],
  below: [Int?],
  words: [Word],
) -> Bool {
  endings.size <= shades.size + 1 and every size in 0..endings.size {
    is_best_plan(endings[size], shades[shades.size - size..], message, below, words)
  }
}

// The same, for just the endings that leave out the first cell.
spec fn are_best_rests(
  endings: [Plan?],
  shades: [Shade],
  message: [MessageWord],
  below: [Int?],
  words: [Word],
) -> Bool {
  endings.size >= shades.size and every size in 0..shades.size {
    is_best_plan(endings[size], shades[shades.size - size..], message, below, words)
  }
}

// The error of a word, and then of a space and the best ending, unless the row is full.
spec fn total(size: Int, error: Int, shades: [Shade], endings: [Plan?]) -> Int? {
  rest = try (try endings.get(max(shades.size - size - 1, 0)))
  error + rest.error + if 0 <= size < shades.size { shades[size] } else { 0 }
}

// Neither a space nor one of these words, followed by the best ending, gives less than this error.
spec fn beats_offers(error: Int?, offers: [Suggestion], shades: [Shade], endings: [Plan?]) -> Bool {
  is_at_most(error, total(0, 0, shades, endings)) and every offer in offers {
    is_at_most(error, total(offer.word.size, offer.error, shades, endings))
  }
}

spec fn begins_with(
  plan: Plan,
  word: [u8],
  marks: [u8],
  shades: [Shade],
  endings: [Plan?],
) -> Bool {
  gap: [u8] = if word.size == shades.size { "" } else { " " }
  endings.get(max(shades.size - word.size - 1, 0)) is some(some(rest))
    and plan.cells == word + gap + rest.cells
    and plan.fixed == marks + gap + rest.fixed
    and plan.left == rest.left
    and plan.error == total(word.size, summed_differences(word, shades), shades, endings)
}

// A row's error is that of its first word, of the space after that and of the rest.
proof fn error_after_word(cells: [u8], size: Int, shades: [Shade]) {
  require cells.size == shades.size and 0 <= size <= cells.size
  require size == cells.size or cells[size] == space

  spec next = min(size + 1, cells.size)
  claim summed_differences(cells, shades)
    == summed_differences(cells[..size], shades)
      + (if size < cells.size { shades[size] } else { 0 })
      + summed_differences(cells[next..], shades[next..])

  error_splits(cells[size..], shades[size..], next - size)
}

// A first word, or none, and a space and a legal rest make a legal row.
proof fn row_is_made_of(cells: [u8], fixed: [u8], size: Int, words: [Word]) {
  spec next = min(size + 1, cells.size)

  require cells.size == fixed.size and 0 <= size <= cells.size
  require size == cells.size or (cells[size] == space and fixed[size] == space)
  require every column in 0..size { cells[column] != space }
  require fixed[..size] == cells[..size]
    or is_listed(cells[..size], words) and every column in 0..size { fixed[column] == space }
  require is_made_of(cells[next..], fixed[next..], words)

  claim is_made_of(cells, fixed, words)

  if size > 0 {
    spacing.word_in_front(cells[..size], cells[size..], fixed, words)
  }
}

proof fn listed_word_in_front(
  found: Plan?,
  word: [u8],
  marks: [u8],
  shades: [Shade],
  message: [MessageWord],
  below: [Int?],
  endings: [Plan?],
  words: [Word],
) {
  require shades.size > 0 and are_best_rests(endings, shades, message, below, words)
  require marks.size == word.size <= shades.size and (word.is_empty() or is_listed(word, words))
  require every mark in marks { mark == space }
  require if found is some(plan) { begins_with(plan, word, marks, shades, endings) }
  claim is_fair(found, shades, message, below, words)

  next = min(word.size + 1, shades.size)
  if found is some(plan) and endings[shades.size - next] is some(rest) {
    prove is_fair(rest, shades[next..], message, below, words)
    row_is_made_of(plan.cells, plan.fixed, word.size, words)
    spacing.spaces_hold_no_words(plan.fixed, next)
    error_after_word(plan.cells, word.size, shades)
  }
}

proof fn message_word_in_front(
  found: Plan?,
  shades: [Shade],
  message: [MessageWord],
  below: [Int?],
  later: [Plan?],
  words: [Word],
) {
  require message.size > 0 and message[0].size <= shades.size
  require are_best_rests(later, shades, message[1..], below, words)
  require if found is some(plan) { begins_with(plan, message[0], message[0], shades, later) }
  claim is_fair(found, shades, message, below, words)

  word = message[0]
  next = min(word.size + 1, shades.size)
  if found is some(plan) and later[shades.size - next] is some(rest) {
    prove is_fair(rest, shades[next..], message[1..], below, words)
    row_is_made_of(plan.cells, plan.fixed, word.size, words)
    spacing.first_word_in(plan.fixed, word.size)
    error_after_word(plan.cells, word.size, shades)
  }
}

// Any row begins with a space, a listed word or the message's next, and the search has tried those.
proof fn beats_every_way(
  error: Int?,
  shades: [Shade],
  closest: [Suggestion],
  message: [MessageWord],
  below: [Int?],
  endings: [Plan?],
  later: [Plan?],
  words: [Word],
) {
  require shades.size > 0 and are_closest(closest, shades, words)
  require are_best_rests(endings, shades, message, below, words)
    and beats_offers(error, closest, shades, endings)
  require message.is_empty() or are_best_rests(later, shades, message[1..], below, words)
  require if message.first() is some(word) and word.size <= shades.size {
    is_at_most(error, total(word.size, summed_differences(word, shades), shades, later))
  }

  claim is_unbeaten(error, shades, message, below, words)

  prove every way: Way {
    if is_way(way, shades, message, words) and way.fixed[0] == space {
      is_at_most(error, cost(way, shades, below))
    }
  } by {
    beats_listed_start(error, way, shades, closest, message, below, endings, words)
  }

  prove every way: Way {
    if is_way(way, shades, message, words) and way.fixed[0] != space {
      is_at_most(error, cost(way, shades, below))
    }
  } by {
    beats_message_start(error, way, shades, message, below, later, words)
  }
}

proof fn beats_listed_start(
  error: Int?,
  way: Way,
  shades: [Shade],
  closest: [Suggestion],
  message: [MessageWord],
  below: [Int?],
  endings: [Plan?],
  words: [Word],
) {
  require shades.size > 0 and is_way(way, shades, message, words) and way.fixed[0] == space
  require are_closest(closest, shades, words) and beats_offers(error, closest, shades, endings)
  require are_best_rests(endings, shades, message, below, words)
  claim is_at_most(error, cost(way, shades, below))

  size = way.cells.find(space) else shades.size
  next = min(size + 1, shades.size)
  if size > 0 {
    spacing.run_is_fixed_or_clear(way.cells, 0, size, way.fixed, words)
  }

  spacing.spaces_hold_no_words(way.fixed, next)
  goes_on_no_better(way, size, shades, message, below, endings, words)
}

proof fn beats_message_start(
  error: Int?,
  way: Way,
  shades: [Shade],
  message: [MessageWord],
  below: [Int?],
  later: [Plan?],
  words: [Word],
) {
  require shades.size > 0 and is_way(way, shades, message, words) and way.fixed[0] != space
  require message.is_empty() or are_best_rests(later, shades, message[1..], below, words)
  require if message.first() is some(word) and word.size <= shades.size {
    is_at_most(error, total(word.size, summed_differences(word, shades), shades, later))
  }

  claim is_at_most(error, cost(way, shades, below))

  size = way.cells.find(space) else shades.size
  spacing.run_is_fixed_or_clear(way.cells, 0, size, way.fixed, words)
  spacing.first_word_in(way.fixed, size)
  goes_on_no_better(way, size, shades, message[1..], below, later, words)
}

// After its first word, a row does no better than the best ending.
proof fn goes_on_no_better(
  way: Way,
  size: Int,
  shades: [Shade],
  message: [MessageWord],
  below: [Int?],
  endings: [Plan?],
  words: [Word],
) {
  spec next = min(size + 1, shades.size)

  require way.cells.size == shades.size > 0 and is_made_of(way.cells, way.fixed, words)
  require 0 <= size <= shades.size and (size == shades.size or way.cells[size] == space)
  require 0 <= way.left <= message.size
    and words_in(way.fixed[next..]) == message[..message.size - way.left]
  require are_best_rests(endings, shades, message, below, words)

  claim is_at_most(
    total(size, summed_differences(way.cells[..size], shades), shades, endings),
    cost(way, shades, below),
  )

  rest = Way { cells: way.cells[next..], fixed: way.fixed[next..], left: way.left }
  prove is_way(rest, shades[next..], message, words)
  prove is_best_plan(endings[shades.size - next], shades[next..], message, below, words)
  error_after_word(way.cells, size, shades)
}
