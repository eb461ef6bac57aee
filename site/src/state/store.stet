// Where the portraits are saved. Each has a key of its own, and one more key has their order. So a
// word rewrites only its own sheet, and a save that's damaged can't take another with it.
import fnv
import json { Json }
import ../rules/hand { Parting }
import ../rules/holdings { Holdings }

const sheet_prefix = "portrait/"
const order_key = "portraits"

// Earlier versions of the page saved their one sheet here, in :local.
const old_key = "sheet"

// This is in :local too, since :unsent can't be written until a crash's losses are back.
const parting_key = "parting"

data SavedOrder { recent: List<Text> }
SavedOrder is Json { is_saved = true }

// What was stored when this tab last read or saved it.
pub var holdings = read()

// This writes nothing, since what a crash took only comes back a moment after the page opens.
fn read() -> Holdings {
  var texts = Map<Text, Text>()
  for name in Storage.keys(:unsent) {
    id = name.strip_prefix(sheet_prefix) else continue
    texts[id] = Storage.get(:unsent, name) else continue
  }

  if Storage.get(:local, old_key) is some(text) and not texts.has(old_id(text)) {
    texts[old_id(text)] = text
  }

  Holdings { texts, recent: read_order() }
}

fn read_order() -> List<Text> {
  recent = json.try_decode<SavedOrder>(Storage.get(:unsent, order_key) else "")?.recent else []
  if recent.is_empty() and Storage.get(:local, old_key) is some(text) { return [old_id(text)] }
  recent
}

fn read_old_save(id: Str) -> Text? {
  text = try Storage.get(:local, old_key)
  if old_id(text) == id { text } else { none }
}

// Whether this portrait and the order are as this tab last read them. It's quick, however full the
// shelf is, so that little time passes between this and a save.
pub fn is_as_read(id: Str) -> Bool {
  text = if Storage.get(:unsent, sheet_prefix + id) is some(text) {
    text
  } else {
    read_old_save(id)
  }

  text == @holdings.texts.get(id) and read_order() == @holdings.recent
}

// The id follows from the text, so an old save that a crash brings back isn't taken for another.
fn old_id(text: Str) -> Text { "old-{fnv.hash_64(text)}" }

// Returns whether another tab has changed anything.
pub fn read_again() -> Bool {
  found = read()
  if found == @holdings { return false }
  @holdings = found
  true
}

// Saves a portrait as the one in hand. Returns false if there's no room, and then adds no portrait.
pub fn save(id: Text, text: Text) -> Bool {
  claim before Storage.set(area, _, value) { area == :unsent or value is none }
  claim if result { put(sheet_prefix + id, text) returned true }

  // No other portrait is written over. The old save only goes to a key that's empty.
  claim never uses Storage.set except [put, erase, erase_old_save]
  claim before put(name, _) {
    name == sheet_prefix + id or name == order_key or last Storage.get(:unsent, name) returned none
  }

  // The only portrait that's erased is this one, if it's new and couldn't be put in the order.
  claim before erase(erased) { erased == id and not old @holdings.texts.has(id) }

  if not put(sheet_prefix + id, text) { return false }
  recent = @holdings.led_by(id)
  if not put(order_key, json.encode(SavedOrder { recent: copy recent })) {
    if @holdings.texts.has(id) { @holdings.texts[id] = text } else { erase(id) }
    return false
  }

  @holdings.texts[id] = text
  @holdings.recent = recent
  move_old_save()
  true
}

// This needs no room, so it works when the browser is full.
pub fn remove(id: Str) {
  claim before Storage.set(area, name, value) {
    value is none and if area == :unsent { name == sheet_prefix + id } else { name == old_key }
  }

  claim erase(id) called

  if read_old_save(id) is not none { erase_old_save() }
  erase(id)
  @holdings.texts.retain((other, _) => other != id)
}

// Leaves this for the next page that opens, and returns what the last one left.
pub fn swap_parting(parting: Parting?) -> ignorable Parting? {
  claim before Storage.set(area, name, _) { area == :local and name == parting_key }

  left = Storage.get(:local, parting_key)
  _ = Storage.set(:local, parting_key, parting.map(it => json.encode(it)))
  json.try_decode<Parting>(try left)
}

// If there's no room for it, it stays where it is, and is still read from there.
fn move_old_save() {
  text = Storage.get(:local, old_key) else return
  name = sheet_prefix + old_id(text)
  if Storage.get(:unsent, name) is not none or put(name, text) { erase_old_save() }
}

// Only this area outlasts a browser that's killed.
fn put(name: Str, text: Str) -> Bool {
  claim before Storage.set(_, written, value) { written == name and value == text }

  Storage.get(:unsent, name) == text or Storage.set(:unsent, name, text)
}

fn erase(id: Str) { _ = Storage.set(:unsent, sheet_prefix + id, none) }

fn erase_old_save() { _ = Storage.set(:local, old_key, none) }
