// Where a message goes: the placing that lets the machine reach the lowest error for the sheet.
//
// It works from the bottom row up, and keeps the best placing of each tail of the message.
import ./ink { Shade }
import ./message { Message }
import ./plan
import ./suggestions { Suggestion, closest_of_each_length }
import ./vocabulary

// A picture, with the closest listed word of each length at each of its cells. Finding those is
// most of the work, and one survey serves for any message.
pub type Survey { picture: List<List<Shade>>, closest: List<List<List<Suggestion>>> }

pub fn Survey.new(take picture: List<List<Shade>>) -> Survey {
  closest = picture.map(shades => closest_words(shades))
  Survey { picture, closest }
}

pub fn Survey.columns(self) -> Size { @picture.first()?.size else 0 }

fn closest_words(shades: [Shade]) -> List<List<Suggestion>> {
  List.filled_by(
    shades.size,
    start => closest_of_each_length(shades[start..], "", vocabulary.words),
  )
}

// `rows` has each row's message words in their columns, and `error` is the machine's for the sheet.
pub type Placing {
  pub readonly picture: List<List<Shade>>,
  pub readonly message: Message,
  pub readonly rows: List<List<u8>>,
  pub readonly error: Int,
}

// The same for just the last rows, and the last words.
data Tail { rows: List<List<u8>>, error: Int }

// There's no placing if the message can't fit.
pub fn Survey.place(self, message: Message) -> Placing? {
  var tails: List<Tail?> = List.filled(message.size + 1, none)
  tails[0] = Tail { rows: [], error: 0 }
  for number, shades in reverse @picture {
    tails = best_tails(shades, @closest[number], message, tails)
  }

  best = try tails[message.size]
  Placing { picture: @picture, message, rows: best.rows, error: best.error }
}

// result[n] is the best for this row and those below, with the message's last n words.
fn best_tails(
  shades: [Shade],
  closest: [List<Suggestion>],
  message: Message,
  below: [Tail?],
) -> List<Tail?> {
  plans = plan.best_plans(shades, closest, message, below.map(tail => tail?.error))
  plans.map(found => {
    best = try found
    Tail { rows: [best.fixed] + (try below[best.left]).rows, error: best.error }
  })
}
