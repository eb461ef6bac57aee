// How many of a message's words one row should take, and where.
//
// It works from the right, as the benchmark does. The best way to end a row begins with a space, a
// listed word or the message's next word, and goes on with a plan that's been worked out already.
// A plan's error takes in the rows below, which get the words that it leaves.
import ./ink { Shade, space }
import ./message { MessageWord }
import ./suggestions { Suggestion }

// `fixed` has the message words in their columns, after `lead` spaces. `left` is how many words are
// left for the rows below.
pub data Plan { error: Int, fixed: List<u8>, lead: Int, left: Size }

// result[n] is the best plan if the message's last n words are still to be placed, and below[n] is
// the lowest error of the rows below with those words. Each is none if the words don't fit.
// closest[column] has the closest listed word of each length.
pub fn best_plans(
  shades: [Shade],
  closest: [List<Suggestion>],
  message: [MessageWord],
  below: [Int?],
) -> List<Plan?> {
  require closest.size == shades.size and below.size == message.size + 1

  var plans = List<Plan?>(), endings = List<Plan?>()
  for left in 0..message.size + 1 {
    endings = best_endings(shades, closest, message[message.size - left..], below, endings)
    plans.push(endings[shades.size])
  }

  plans
}

// result[n] is the best plan for the last n cells, and later[n] is the best without the first word.
fn best_endings(
  shades: [Shade],
  closest: [List<Suggestion>],
  message: [MessageWord],
  below: [Int?],
  later: [Plan?],
) -> List<Plan?> {
  left = message.size
  var endings: List<Plan?> = [below[left].map(error => Plan { error, fixed: [], lead: 0, left })]
  for done in 0..shades.size {
    start = shades.size - done - 1
    ending = best_ending(shades[start..], closest[start], message, endings, later)
    endings.push(ending)
  }

  endings
}

fn best_ending(
  shades: [Shade],
  closest: [Suggestion],
  message: [MessageWord],
  endings: [Plan?],
  later: [Plan?],
) -> Plan? {
  // A space is a word of no letters.
  var size = 0, best = rank(0, 0, shades, endings)
  for offer in closest {
    other = rank(offer.word.size, offer.error, shades, endings)
    if is_better(other, best) { (size, best) = (offer.word.size, other) }
  }

  if message.first() is some(word) and word.size <= shades.size {
    error = ink.error(word, shades[..word.size])
    other = rank(word.size, error, shades, later).map(it => Rank { ..it, lead: 0 })
    if is_better(other, best) { return begun_with(word, try other, shades, later) }
  }

  begun_with(ink.blank(size), try best, shades, endings)
}

// What plans are compared by, which can be known without making them.
data Rank { error: Int, lead: Int }

// In a tie the next word goes earliest. Where that goes settles the plan for the words after it.
fn is_better(new: Rank?, best: Rank?) -> Bool {
  one = new else return false
  other = best else return true
  one.error < other.error or (one.error == other.error and one.lead < other.lead)
}

// The rank of a word with this size and error, and then a space and an ending, unless the row is
// full.
fn rank(size: Size, error: Int, shades: [Shade], endings: [Plan?]) -> Rank? {
  rest = try endings[max(shades.size - size - 1, 0)]
  if size == shades.size { return Rank { error: error + rest.error, lead: size } }
  Rank { error: error + shades[size] + rest.error, lead: size + 1 + rest.lead }
}

// `letters` is a message word, or blank cells in place of a listed one.
fn begun_with(letters: [u8], rank: Rank, shades: [Shade], endings: [Plan?]) -> Plan? {
  rest = try endings[max(shades.size - letters.size - 1, 0)]
  fixed = if letters.size == shades.size { copy letters } else { letters + [space] + rest.fixed }
  Plan { error: rank.error, fixed, lead: rank.lead, left: rest.left }
}
