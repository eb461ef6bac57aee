// How many of a message's words one row should take, and where.
//
// It works from the right, as the benchmark does. The best way to end a row begins with a space, a
// listed word or the message's next word, and goes on with a plan that's been worked out already.
// A plan's error takes in the rows below, which get the words that it leaves.
//
// Only the proofs read `words`, the whole list. The code needs just the closest of each length.
import ./ink { Shade, error_splits, space, summed_differences }
import ./message { MessageWord }
import ./spacing { is_made_of, words_in }
import ./suggestions { Suggestion }
import ./vocabulary { Word }

part plan_lemmas

// `fixed` has the message words in their columns, after `lead` spaces, and `cells` has the listed
// words around them too. `left` is how many words are left for the rows below.
pub data Plan { error: Int, fixed: List<u8>, cells: ProofOnly<List<u8>>, lead: Int, left: Size }

// result[n] is the best plan if the message's last n words are still to be placed, and below[n] is
// the lowest error of the rows below with those words. Each is none if the words don't fit.
pub fn best_plans(
  shades: [Shade],
  closest: [List<Suggestion>],
  message: [MessageWord],
  below: [Int?],
  words: [Word],
) -> List<Plan?> {
  require closest.size == shades.size and below.size == message.size + 1
  proved require is_surveyed(closest, shades, words)
  claim result.size == message.size + 1 and every left in 0..result.size {
    is_best_plan(result[left], shades, message[message.size - left..], below, words)
  }

  var plans = List<Plan?>(), endings = List<Plan?>()
  for left in 0..message.size + 1 {
    // Until it's replaced, `endings` is for one word fewer.
    invariant left == 0
      or endings.size == shades.size + 1
        and are_best_endings(endings, shades, message[message.size - left + 1..], below, words)

    endings = best_endings(shades, closest, message[message.size - left..], below, endings, words)
    plans.push(endings[shades.size])
  }

  plans
}

// result[n] is the best plan for the last n cells, and later[n] is the best without the first word.
fn best_endings(
  shades: [Shade],
  closest: [List<Suggestion>],
  message: [MessageWord],
  below: [Int?],
  later: [Plan?],
  words: [Word],
) -> List<Plan?> {
  proved require message.size < below.size and is_surveyed(closest, shades, words)
  proved require message.is_empty()
    or later.size == shades.size + 1 and are_best_endings(later, shades, message[1..], below, words)
  claim result.size == shades.size + 1 and are_best_endings(result, shades, message, below, words)

  var endings: List<Plan?> = [no_cells(shades[shades.size..], message, below, words)]
  for done in 0..shades.size {
    start = shades.size - done - 1
    ending = best_ending(shades[start..], closest[start], message, below, endings, later, words)
    endings.push(ending)
  }

  endings
}

// With no cells to spare, all the words are left.
fn no_cells(shades: [Shade], message: [MessageWord], below: [Int?], words: [Word]) -> Plan? {
  proved require shades.is_empty() and message.size < below.size
  claim is_best_plan(result, shades, message, below, words)

  left = message.size
  Plan { error: try below[left], fixed: [], cells: proof_only([]), lead: 0, left }
}

fn best_ending(
  shades: [Shade],
  closest: [Suggestion],
  message: [MessageWord],
  below: [Int?],
  endings: [Plan?],
  later: [Plan?],
  words: [Word],
) -> Plan? {
  proved require shades.size > 0
    and message.size < below.size
    and are_closest(closest, shades, words)
  proved require are_best_rests(endings, shades, message, below, words)
  proved require message.is_empty() or are_best_rests(later, shades, message[1..], below, words)
  claim is_best_plan(result, shades, message, below, words)

  // A space is a word of no letters.
  var word: [u8] = [], best = rank(0, 0, shades, endings)
  for at, offer in closest {
    // `best` is the rank of `word`, and no offer so far does better.
    invariant best?.error == total(word.size, summed_differences(word, shades), shades, endings)
    invariant beats_offers(best?.error, closest[..at], shades, endings)

    other = rank(offer.word.size, offer.error, shades, endings)
    if is_better(other, best) { (word, best) = (offer.word.bytes, other) }
  }

  if message.first() is some(next) and next.size <= shades.size {
    error = ink.error(next, shades[..next.size])
    other = rank(next.size, error, shades, later).map(it => Rank { ..it, lead: 0 })
    if is_better(other, best) {
      proof beats_every_way(other?.error, shades, closest, message, below, endings, later, words)
      plan = begun_with(next, next, other, shades, later)
      proof message_word_in_front(plan, shades, message, below, later, words)
      return plan
    }
  }

  proof beats_every_way(best?.error, shades, closest, message, below, endings, later, words)
  blank = ink.blank(word.size)
  plan = begun_with(word, blank, best, shades, endings)
  proof listed_word_in_front(plan, word, blank, shades, message, below, endings, words)
  plan
}

// What plans are compared by, which can be known without making them.
data Rank { error: Int, lead: Int }

// In a tie the next word goes earliest. Where that goes settles the plan for the words after it.
fn is_better(new: Rank?, best: Rank?) -> Bool {
  one = new else return false
  other = best else return true
  one.error < other.error or (one.error == other.error and one.lead < other.lead)
}

// The rank of a word with this size and error, and then a space and an ending, unless the row is
// full.
fn rank(size: Size, error: Int, shades: [Shade], endings: [Plan?]) -> Rank? {
  proved require size <= shades.size and 0 < shades.size <= endings.size
  claim result?.error == total(size, error, shades, endings)

  rest = try endings[max(shades.size - size - 1, 0)]
  if size == shades.size { return Rank { error: error + rest.error, lead: size } }
  Rank { error: error + shades[size] + rest.error, lead: size + 1 + rest.lead }
}

// `marks` is the word itself if it's the message's, and otherwise blank.
fn begun_with(word: [u8], marks: [u8], rank: Rank?, shades: [Shade], endings: [Plan?]) -> Plan? {
  proved require marks.size == word.size <= shades.size and 0 < shades.size <= endings.size
  proved require rank?.error == total(word.size, summed_differences(word, shades), shades, endings)
  claim result?.error == rank?.error
  claim if result is some(plan) { begins_with(plan, word, marks, shades, endings) }

  (ranked, rest) = (try rank, try endings[max(shades.size - word.size - 1, 0)])
  gap: [u8] = if word.size == shades.size { "" } else { " " }
  Plan {
    error: ranked.error,
    fixed: marks + gap + rest.fixed,
    cells: proof_only(word + gap + rest.cells),
    lead: ranked.lead,
    left: rest.left,
  }
}
