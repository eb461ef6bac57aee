// Where a message goes: the placing that lets the machine reach the lowest error for the sheet.
//
// It works from the bottom row up, and keeps the best placing of each tail of the message.
import ./ink { Shade, summed_differences }
import ./message { Message, MessageWord }
import ./plan { Plan, Way, is_at_most, is_best_plan, is_surveyed }
import ./spacing { is_made_of, words_in }
import ./suggestions { Suggestion, closest_of_each_length }
import ./vocabulary { Word }

part placing_lemmas

pub type Picture = List<List<Shade>>

// One way to type a whole sheet. `fixed` has each row's message words, and `cells` all its words.
pub spec data Typing { cells: List<List<u8>>, fixed: List<List<u8>> }

// Each word of the message is there once, whole and in order, and every other word is listed.
pub spec fn is_typing(
  typing: Typing,
  picture: [List<Shade>],
  message: [MessageWord],
  words: [Word],
) -> Bool {
  typing.cells.size == picture.size
    and typing.fixed.size == picture.size
    and typing.fixed.flat_map(row => words_in(row)) == message
    and every number, shades in picture {
      typing.cells[number].size == shades.size
        and is_made_of(typing.cells[number], typing.fixed[number], words)
    }
}

pub spec fn error_of(cells: [List<u8>], picture: [List<Shade>]) -> Int {
  require cells.size == picture.size
  require every number in 0..picture.size { cells[number].size == picture[number].size }

  if picture.size == 0 { return 0 }
  summed_differences(cells[0], picture[0]) + error_of(cells[1..], picture[1..])
}

// No placing of the message, with any listed words around it, has a lower error. If the error is
// none, there's no placing at all.
pub spec fn is_lowest(
  error: Int?,
  picture: [List<Shade>],
  message: [MessageWord],
  words: [Word],
) -> Bool {
  opaque
  every typing: Typing {
    if is_typing(typing, picture, message, words) {
      is_at_most(error, error_of(typing.cells, picture))
    }
  }
}

// A picture, with the closest listed word of each length at each of its cells. Finding those is
// most of the work, and one survey serves for any message.
pub type Survey { pub readonly picture: Picture, closest: List<List<List<Suggestion>>> }
  claim are_surveyed(@closest, @picture, vocabulary.words)

pub fn Survey.new(take picture: Picture) -> Survey {
  claim result.picture == picture

  closest = picture.map(shades => closest_words(shades, vocabulary.words))
  Survey { picture, closest }
}

pub fn Survey.columns(self) -> Size { @picture.first()?.size else 0 }

fn closest_words(shades: [Shade], words: [Word]) -> List<List<Suggestion>> {
  claim is_surveyed(result, shades, words)

  List.filled_by(shades.size, start => closest_of_each_length(shades[start..], "", words))
}

// `rows` has each row's message words in their columns, and `error` is the machine's for the sheet.
pub type Placing {
  pub readonly picture: Picture,
  pub readonly message: Message,
  pub readonly rows: List<List<u8>>,
  pub readonly cells: ProofOnly<List<List<u8>>>,
  pub readonly error: Int,
}
  // The machine can reach that error with this placing, and can do no better with any.
  claim is_typing(Typing { cells: @cells, fixed: @rows }, @picture, @message, vocabulary.words)
    and @error == error_of(@cells, @picture)
  claim is_lowest(@error, @picture, @message, vocabulary.words)

// The same for just the last rows, and the last words.
data Tail { rows: List<List<u8>>, cells: ProofOnly<List<List<u8>>>, error: Int }

pub fn Survey.place(self, message: Message) -> Placing? {
  claim if result is some(placing) { placing.picture == @picture and placing.message == message }

  // A message is refused only if there's no way to fit it.
  claim if result is none { is_lowest(none, @picture, message, vocabulary.words) }

  best = try best_tail(@picture, @closest, message, vocabulary.words)
  Placing { picture: @picture, message, rows: best.rows, cells: best.cells, error: best.error }
}

fn best_tail(
  picture: [List<Shade>],
  closest: [List<List<Suggestion>>],
  message: [MessageWord],
  words: [Word],
) -> Tail? {
  proved require are_surveyed(closest, picture, words)
  claim is_fair(result, picture, message, words)
    and is_lowest(result?.error, picture, message, words)

  var tails = no_rows(picture[picture.size..], message, words)
  for done in 0..picture.size {
    // `tails` has the best placings on the last `done` rows.
    invariant are_best_tails(tails, picture[picture.size - done..], message, words)

    number = picture.size - done - 1
    tails = best_tails(picture[number..], closest[number], message, tails, words)
  }

  tails[message.size]
}

// With no rows, only no words fit.
fn no_rows(picture: [List<Shade>], message: [MessageWord], words: [Word]) -> List<Tail?> {
  proved require picture.is_empty()
  claim are_best_tails(result, picture, message, words)

  var tails: List<Tail?> = List.filled(message.size + 1, none)
  tails[0] = Tail { rows: [], cells: proof_only([]), error: 0 }
  tails
}

// result[n] is the best for these rows with the message's last n words, and below[n] is the best
// without the first row.
fn best_tails(
  picture: [List<Shade>],
  closest: [List<Suggestion>],
  message: [MessageWord],
  below: [Tail?],
  words: [Word],
) -> List<Tail?> {
  proved require picture.size > 0 and is_surveyed(closest, picture[0], words)
  proved require are_best_tails(below, picture[1..], message, words)
  claim are_best_tails(result, picture, message, words)

  errors = below.map(tail => tail?.error)
  plans = plan.best_plans(picture[0], closest, message, errors, words)
  var tails = List<Tail?>()
  for left, found in plans {
    invariant tails.size == left and every done in 0..left {
      is_best_tail(tails[done], picture, message[message.size - done..], words)
    }

    tail = on_top(found, below)
    proof plan_on_top(tail, found, picture, message, left, below, errors, words)
    tails.push(tail)
  }

  tails
}

fn on_top(found: Plan?, below: [Tail?]) -> Tail? {
  claim is_on_top(result, found, below)

  row = try found
  rest = try below[row.left]
  Tail {
    rows: [row.fixed] + rest.rows,
    cells: proof_only([row.cells] + rest.cells),
    error: row.error,
  }
}
