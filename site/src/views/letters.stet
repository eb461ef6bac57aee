// Letters in the sheet's typeface, for use outside the canvas.
import ../paint/typeface { cell_height, cell_width }

pub view Letters(text: Str) {
  <svg viewBox="0 0 {F64(text.size) * cell_width} {cell_height}" aria-hidden="true">
    for at, letter in text.bytes key at {
      glyph = typeface.glyphs[typeface.glyph_number(letter) else continue]
      <path
        d={glyph.path}
        stroke-width={glyph.pen_width}
        transform="translate({F64(at) * cell_width})"
      />
    }
  </svg>
  <span class="sr-only">{text}</span>
}
