// Why a sheet's rows hold its message, in the best placing. Nothing here is built into the page.
part of sheet

proof fn blank_rows_hold_no_words(rows: [Row]) {
  require every row in rows { row.fixed == ink.blank(row.shades.size) }
  claim rows.flat_map(row => words_in(row.fixed)).size == 0

  prove every row in rows { words_in(row.fixed).size == 0 }
}

proof fn rows_reach_placing(rows: [Row], placing: Placing) {
  require follow(rows, placing)
  claim rows.flat_map(row => words_in(row.fixed)) == placing.message
  claim rows.sum(row => row.best.error) == placing.error

  flat_map_same(rows, row => words_in(row.fixed), placing.rows, fixed => words_in(fixed))
  benchmarks_reach(rows, placing, vocabulary.words)
}

// This is stated for any list of words, since the real one is so long that it slows the prover.
proof fn benchmarks_reach(rows: [Row], placing: Placing, words: [Word]) {
  require follow(rows, placing)
  require every row in rows { is_best(row.best, row.shades, row.fixed, words) }
  require is_typing(
    Typing { cells: placing.cells, fixed: placing.rows },
    placing.picture,
    placing.message,
    words,
  )
  require is_lowest(placing.error, placing.picture, placing.message, words)
  claim rows.sum(row => row.best.error) == placing.error

  // The benchmarks are a typing of the message, so they don't beat the placing.
  bests = rows.map(row => row.best.cells)
  prove is_typing(
    Typing { cells: bests, fixed: placing.rows },
    placing.picture,
    placing.message,
    words,
  )
  errors_add_up(rows, bests, placing.picture)

  // And on no row do the placing's own words beat the benchmark.
  errors_add_up(rows, placing.cells, placing.picture)
}

proof fn errors_add_up(rows: [Row], cells: [List<u8>], picture: [List<Shade>]) {
  require rows.size == cells.size == picture.size
  require every number in 0..picture.size { cells[number].size == picture[number].size }
  claim if every number, row in rows {
    row.best.error <= summed_differences(cells[number], picture[number])
  } {
    rows.sum(row => row.best.error) <= error_of(cells, picture)
  }

  claim if every number, row in rows {
    row.best.error >= summed_differences(cells[number], picture[number])
  } {
    rows.sum(row => row.best.error) >= error_of(cells, picture)
  }

  if rows.size > 0 { errors_add_up(rows[1..], cells[1..], picture[1..]) }
}

proof fn rows_keep_words(rows: [Row], before: [Row], picture: [List<Shade>], fixed: [List<u8>]) {
  require have_taken(rows, before, picture, fixed) and not are_in_way_of(before, fixed)
  claim have_same_words(rows, before)

  prove every number, row in rows {
    if row.typist == :player { row.typed_cells() == before[number].typed_cells() }
  } by {
    spacing.no_clash_keeps_words(before[number].typed_cells(), row.cells, row.fixed)
  }
}
