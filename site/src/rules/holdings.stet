// Every portrait that the player has, as it's saved. A portrait's text stays under one id for good,
// and the shelf is just those that aren't in hand, so no swap can lose one or double it.
import ./saved
import ./sheet { Sheet }

// `recent` has the id that's in hand, and then the shelf's. It's only an order. It may name a
// portrait that's been removed, or lack one that another tab saved at the same moment.
pub data Holdings { texts: Map<Text, Text>, recent: List<Text> }

pub fn Holdings.last_in_hand(self) -> Text { @recent.first() else "first" }

// Whether every tab has this portrait in hand, other than one whose work is waiting for room.
pub fn Holdings.is_open(self, id: Str) -> Bool {
  id == @last_in_hand() and @texts.get(id) is some(text) and saved.outline(text) is not none
}

// With no sheet, the id is for the first sitter.
pub data Opened { id: Text, sheet: Sheet? }

// The portrait to put in hand.
pub fn Holdings.open(self) -> Opened {
  // What's saved under that id is the sheet that's shown, so no word replaces an unopened save.
  claim (result.sheet is none) == not @texts.has(result.id)
  claim if @texts.get(result.id) is some(text) { result.sheet == saved.decode(text) }

  // The portrait that was last in hand is passed over only if it can't be restored.
  claim result.id == @last_in_hand()
    or @texts.get(@last_in_hand()) is some(text) and saved.decode(text) is none

  // Every tab comes to the same id in place of an unreadable one, without having to save it.
  var id = @last_in_hand()
  while @texts.get(id) is some(text) {
    invariant id == @last_in_hand()
      or @texts.get(@last_in_hand()) is some(last) and saved.decode(last) is none

    if saved.decode(text) is some(sheet) { return Opened { id, sheet } }
    id += "+"
  }

  Opened { id, sheet: none }
}

// The most recently shelved comes first, though after any that the order lacks.
pub fn Holdings.shelf(self, in_hand: Str) -> List<Text> {
  // Each portrait is in hand or on the shelf, exactly once.
  claim every id: Text {
    result.count(shelved => shelved == id) == if @texts.has(id) and id != in_hand { 1 } else { 0 }
  }

  var places = Map<Text, Int>()
  for place, id in reverse @recent { places[id] = place }
  @texts.keys().filter(id => id != in_hand).sorted_by(id => places.get(id) else -1)
}

// The order once this portrait is in hand.
pub fn Holdings.led_by(self, id: Text) -> List<Text> { [copy id] + @shelf(id) }
