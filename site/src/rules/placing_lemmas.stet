// Why a placing can be typed, and can't be beaten. Nothing here is built into the page.
part of placing

spec fn are_surveyed(
  closest: [List<List<Suggestion>>],
  picture: [List<Shade>],
  words: [Word],
) -> Bool {
  closest.size == picture.size
    and every number, shades in picture { is_surveyed(closest[number], shades, words) }
}

spec fn typing_of(tail: Tail) -> Typing { Typing { cells: tail.cells, fixed: tail.rows } }

spec fn is_fair(
  found: Tail?,
  picture: [List<Shade>],
  message: [MessageWord],
  words: [Word],
) -> Bool {
  if found is some(tail) {
    is_typing(typing_of(tail), picture, message, words)
      and tail.error == error_of(tail.cells, picture)
  }
}

spec fn is_best_tail(
  found: Tail?,
  picture: [List<Shade>],
  message: [MessageWord],
  words: [Word],
) -> Bool {
  opaque
  is_fair(found, picture, message, words) and is_lowest(found?.error, picture, message, words)
}

// tails[n] is the best with the last n words.
spec fn are_best_tails(
  tails: [Tail?],
  picture: [List<Shade>],
  message: [MessageWord],
  words: [Word],
) -> Bool {
  tails.size == message.size + 1 and every left in 0..tails.size {
    is_best_tail(tails[left], picture, message[message.size - left..], words)
  }
}

spec fn is_on_top(whole: Tail?, found: Plan?, below: [Tail?]) -> Bool {
  if found is some(row) and below.get(row.left) is some(some(rest)) {
    whole is some(tail)
      and tail.rows == [row.fixed] + rest.rows
      and tail.cells == [row.cells] + rest.cells
      and tail.error == row.error
  } else {
    whole is none
  }
}

spec fn are_errors(errors: [Int?], tails: [Tail?]) -> Bool {
  errors.size == tails.size and every left in 0..tails.size { errors[left] == tails[left]?.error }
}

// A sheet's words and its error are those of its first row and of the rest.
proof fn first_row_splits(typing: Typing, picture: [List<Shade>]) {
  require picture.size > 0 and typing.cells.size == typing.fixed.size == picture.size
  require every number, shades in picture { typing.cells[number].size == shades.size }
  claim typing.fixed.flat_map(row => words_in(row))
    == words_in(typing.fixed[0]) + typing.fixed[1..].flat_map(row => words_in(row))
  claim error_of(typing.cells, picture)
    == summed_differences(typing.cells[0], picture[0]) + error_of(typing.cells[1..], picture[1..])
}

proof fn plan_on_top(
  whole: Tail?,
  found: Plan?,
  picture: [List<Shade>],
  message: [MessageWord],
  left: Int,
  below: [Tail?],
  errors: [Int?],
  words: [Word],
) {
  require picture.size > 0 and 0 <= left <= message.size and is_on_top(whole, found, below)
  require are_best_tails(below, picture[1..], message, words) and are_errors(errors, below)

  spec to_place = message[message.size - left..]

  require is_best_plan(found, picture[0], to_place, errors, words)

  claim is_best_tail(whole, picture, to_place, words)

  if whole is some(tail) and found is some(row) and below[row.left] is some(rest) {
    prove tail.cells[1..] == rest.cells and tail.rows[1..] == rest.rows
  }

  prove every typing: Typing {
    if is_typing(typing, picture, to_place, words) {
      is_at_most(found?.error, error_of(typing.cells, picture))
    }
  } by {
    beats_typing(found?.error, typing, picture, message, left, below, errors, words)
  }
}

// A typing's first row is one of the ways that the plan beats, and the rest is no better than a
// tail.
proof fn beats_typing(
  error: Int?,
  typing: Typing,
  picture: [List<Shade>],
  message: [MessageWord],
  left: Int,
  below: [Tail?],
  errors: [Int?],
  words: [Word],
) {
  require picture.size > 0 and 0 <= left <= message.size
  require are_best_tails(below, picture[1..], message, words) and are_errors(errors, below)

  spec to_place = message[message.size - left..]

  require plan.is_unbeaten(error, picture[0], to_place, errors, words)
    and is_typing(typing, picture, to_place, words)

  claim is_at_most(error, error_of(typing.cells, picture))

  first_row_splits(typing, picture)
  taken = words_in(typing.fixed[0]).size
  way = Way { cells: typing.cells[0], fixed: typing.fixed[0], left: left - taken }
  rest = Typing { cells: typing.cells[1..], fixed: typing.fixed[1..] }
  prove rest.fixed.flat_map(row => words_in(row)) == to_place[taken..]
  prove plan.is_way(way, picture[0], to_place, words)
  prove is_lowest(errors[way.left], picture[1..], message[message.size - way.left..], words)
}
