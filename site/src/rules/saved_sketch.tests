test "a sketch with every tone comes back as it was" {
  sketch = Drawing.of((x, y) => F64((x + 7 * y) % 256) / 255.0)
  expect restore(save(sketch)) == sketch
}

test "what isn't a whole drawing isn't restored" {
  expect restore(SavedSketch { tones: each("", "AAAA", "not base64") }) is none
}
