// A sketch as it's kept in the browser.
import codec
import json { Json }
import ./drawing { Drawing }

// The tones are in base64.
pub data SavedSketch { tones: Text }
SavedSketch is Json

pub fn save(sketch: Drawing) -> SavedSketch { SavedSketch { tones: codec.base64(sketch.tones) } }

pub fn restore(saved: SavedSketch) -> Drawing? {
  Drawing.from_tones(try codec.from_base64(saved.tones))
}
