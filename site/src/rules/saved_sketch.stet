// A sketch as it's kept in the browser.
import codec
import json { Json }
import ./drawing { Drawing }

// The grays are in base64. They were once called tones, and are still saved under that name.
pub data SavedSketch { grays: Text }
SavedSketch is Json { grays as "tones" }

pub fn save(sketch: Drawing) -> SavedSketch { SavedSketch { grays: codec.base64(sketch.grays) } }

pub fn restore(saved: SavedSketch) -> Drawing? {
  Drawing.from_grays(try codec.from_base64(saved.grays))
}
