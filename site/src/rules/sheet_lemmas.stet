// Why a sheet's rows hold its message, in the best placing. Nothing here is built into the page.
part of sheet

proof fn blank_rows_hold_no_words(rows: [Row]) {
  require every row in rows { row.fixed == ink.blank(row.shades.size) }
  claim rows.flat_map(row => words_in(row.fixed)).size == 0

  prove every row in rows { words_in(row.fixed).size == 0 } by {
    spacing.spaces_hold_no_words(row.fixed, row.fixed.size)
  }
}

proof fn rows_reach_placing(rows: [Row], placing: Placing) {
  require follow(rows, placing)
  claim rows.flat_map(row => words_in(row.fixed)) == placing.message
  claim rows.sum(row => row.best.error) == placing.error

  flat_map_same(rows, row => words_in(row.fixed), placing.rows, fixed => words_in(fixed))
  benchmarks_reach(rows, placing, vocabulary.words)
}

// The benchmarks do at least as well as the placing's own words, and no typing does better. It's
// stated for any list, since the real one is so long that it slows the prover.
proof fn benchmarks_reach(rows: [Row], placing: Placing, words: [Word]) {
  require follow(rows, placing)
  require every row in rows { is_best(row.best, row.shades, row.fixed, words) }
  require is_typing(
    Typing { cells: placing.cells, fixed: placing.rows },
    placing.picture,
    placing.message,
    words,
  )
  require is_lowest(placing.error, placing.picture, placing.message, words)
  claim rows.sum(row => row.best.error) == placing.error

  bests = rows.map(row => row.best.cells)
  prove every number, row in rows {
    benchmark.is_fair(row.best, placing.picture[number], placing.rows[number], words)
  }

  prove is_typing(
    Typing { cells: bests, fixed: placing.rows },
    placing.picture,
    placing.message,
    words,
  )
  prove placing.error <= error_of(bests, placing.picture)
  errors_add_up(rows, bests, placing.picture)
  prove every number, row in rows {
    row.best.error <= summed_differences(placing.cells[number], placing.picture[number])
  } by {
    benchmark.beats(row.best, placing.cells[number], row.shades, row.fixed, words)
  }

  errors_add_up(rows, placing.cells, placing.picture)
}

proof fn errors_add_up(rows: [Row], cells: [List<u8>], picture: [List<Shade>]) {
  require rows.size == cells.size == picture.size
  require every number in 0..picture.size { cells[number].size == picture[number].size }
  claim if every number, row in rows {
    row.best.error <= summed_differences(cells[number], picture[number])
  } {
    rows.sum(row => row.best.error) <= error_of(cells, picture)
  }

  claim if every number, row in rows {
    row.best.error >= summed_differences(cells[number], picture[number])
  } {
    rows.sum(row => row.best.error) >= error_of(cells, picture)
  }

  if rows.size > 0 { errors_add_up(rows[1..], cells[1..], picture[1..]) }
}
