test "a sketch with every gray comes back as it was" {
  sketch = Drawing.of((x, y) => F64((x + 7 * y) % 256) / 255.0)
  expect restore(save(sketch)) == sketch
}

test "what isn't a whole drawing isn't restored" {
  expect restore(SavedSketch { grays: each("", "AAAA", "not base64") }) is none
}

test "a sketch is read and written as earlier versions of the page saved it" {
  text = `{"tones":"` + "AP8A".repeat(180 * 216 / 3) + `"}`
  sketch = restore(json.decode<SavedSketch>(text)) else panic("it should be restored")
  expect sketch.grays[..4] == [0, 255, 0, 0] and json.encode(save(sketch)) == text
}
