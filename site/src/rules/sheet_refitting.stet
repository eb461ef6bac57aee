// The changes that fit every row around the message afresh, and what they do to the player's words.
part of sheet

pub fn Sheet.set_message(edit self, placing: Placing) {
  require placing.picture == @picture()
  claim @message == placing.message and @title == old @title and @format == old @format
  claim @starting == old @starting and @tone == old @tone
  claim have_taken(@rows, old @rows, old @picture(), placing.rows)

  // The error that the placing promised is the one that the machine reaches.
  claim @rows.sum(row => row.best.error) == placing.error

  @rows = refitted(@rows, placing.picture, placing.rows)
  @message = placing.message
  proof rows_reach_placing(@rows, placing)
}

// The first of the player's words that the message would replace, and how many it would in all.
pub data InTheWay { word: Text, row: Size, count: Int }

// The message moves to its best placing for the new picture, but never at the cost of a typed word.
pub fn Sheet.set_tone(edit self, tone: Tone) fails InTheWay {
  claim if fails { identical(self, old self) } else { @tone == tone }
  claim @starting == old @starting and @message == old @message
  claim @title == old @title and @format == old @format
  claim have_same_words(@rows, old @rows)

  // It's refused only if a word of the player's is where the message would go.
  claim if fails {
    any placing: Placing {
      placing.message == @message
        and placing.picture == @starting.map(shades => toned(shades, tone))
        and are_in_way_of(@rows, placing.rows)
    }
  }

  claim if @message.is_empty() { succeeds }

  spec before = @rows
  picture = @starting.map(shades => toned(shades, tone))
  if @message.is_empty() {
    @rows = refitted(@rows, picture, @rows.map(row => row.fixed))
    proof rows_keep_words(@rows, before, picture, before.map(row => row.fixed))
  } else {
    placing = Survey(picture).place(@message) else panic("a message fits at any tone")
    in_way = @words_in_way_of(placing)
    if in_way.first() is some(first) {
      fail InTheWay { word: first.word, row: first.row, count: in_way.size }
    }

    @rows = refitted(@rows, picture, placing.rows)
    proof rows_reach_placing(@rows, placing)
    proof rows_keep_words(@rows, before, picture, placing.rows)
  }

  @tone = tone
}

// Takes the typists and the player's words from these rows, unless the message is in the way.
pub fn Sheet.take_words(edit self, rows: [Row]) -> Bool {
  require rows.size == @rows.size
  claim if result { have_same_words(@rows, rows) } else { identical(self, old self) }
  claim @starting == old @starting and @tone == old @tone and @message == old @message

  (picture, fixed) = (@picture(), @rows.map(row => row.fixed))
  for number, row in rows {
    if not row.words_in_way_of(fixed[number]).is_empty() { return false }
  }

  spec before = @rows
  @rows = refitted(rows, picture, fixed)
  proof flat_map_same(@rows, row => words_in(row.fixed), before, row => words_in(row.fixed))
  proof rows_keep_words(@rows, rows, picture, fixed)
  true
}

// Each row has the same typist, and the player's have the same words in the same columns.
pub spec fn have_same_words(rows: [Row], before: [Row]) -> Bool {
  rows.size == before.size and every number, row in rows {
    row.typist == before[number].typist
      and if row.typist == :player { row.typed_cells() == before[number].typed_cells() }
  }
}

spec fn are_in_way_of(rows: [Row], fixed: [List<u8>]) -> Bool {
  rows.size == fixed.size and any number, row in rows { row.is_in_way_of(fixed[number]) }
}

pub data WordInRow { word: Text, row: Size }

// The player's words that `set_message` would replace, in reading order.
pub fn Sheet.words_in_way_of(self, placing: Placing) -> List<WordInRow> {
  require placing.rows.size == @rows.size
  claim result.is_empty() == not are_in_way_of(@rows, placing.rows)

  var words = List<WordInRow>()
  for number, row in @rows {
    for span in row.words_in_way_of(placing.rows[number]) {
      words.push(WordInRow { word: row.cells[span.start..span.end].utf8_lossy(), row: number })
    }
  }

  words
}

// Each row has these shades and message words, and keeps its typist and the player's words that
// don't clash.
spec fn have_taken(rows: [Row], before: [Row], picture: [List<Shade>], fixed: [List<u8>]) -> Bool {
  rows.size == before.size == picture.size == fixed.size and every number, row in rows {
    row.fixed == fixed[number]
      and row.shades == picture[number]
      and row.typist == before[number].typist
      and if row.typist == :player {
        gives_way(before[number].typed_cells(), row.cells, row.fixed)
      }
  }
}

fn refitted(before: [Row], picture: [List<Shade>], fixed: [List<u8>]) -> List<Row> {
  require picture.size == fixed.size == before.size
  claim have_taken(result, before, picture, fixed)

  var rows = List<Row>()
  for number, was in before {
    var row = copy was
    row.refit(picture[number], fixed[number])
    rows.push(row)
  }

  rows
}
