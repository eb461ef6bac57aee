// How the changes that two tabs made to one sheet at nearly the same time are put together.
import ./row { Row }
import ./sheet { Sheet }

// The player's words, or none if the row is the machine's.
fn work_on(row: Row) -> List<u8>? {
  if row.typist == :player { row.typed() } else { none }
}

// The rows of `after` whose typist or words aren't as they were.
pub fn changed_rows(before: Sheet, after: Sheet) -> List<Size> {
  var changed = List<Size>()
  for number, row in after.rows {
    if number >= before.rows.size or work_on(row) != work_on(before.rows[number]) {
      changed.push(number)
    }
  }

  changed
}

fn have_same_setting(one: Sheet, other: Sheet) -> Bool {
  one.tone == other.tone and one.message == other.message
}

// Whatever `changed` did to `base` is in `sheet` too.
pub spec fn has_changes(sheet: Sheet, base: Sheet, changed: Sheet) -> Bool {
  (have_same_setting(changed, base) or have_same_setting(sheet, changed))
    and has_rows(sheet.rows, base, changed)
}

spec fn has_rows(rows: [Row], base: Sheet, changed: Sheet) -> Bool {
  rows.size == base.rows.size == changed.rows.size and every number, row in changed.rows {
    work_on(row) == work_on(base.rows[number]) or work_on(rows[number]) == work_on(row)
  }
}

// There's none if both changed the same row, if both changed the tone or the message, or if one's
// word is where the other's message goes.
pub fn merged(base: Sheet, ours: Sheet, theirs: Sheet) -> Sheet? {
  // Neither tab loses anything.
  claim if result is some(both) {
    has_changes(both, base, ours) and has_changes(both, base, theirs)
  }

  if ours.starting != base.starting or theirs.starting != base.starting { return none }
  if have_same_setting(ours, base) { return with_rows_of(theirs, base, ours) }
  if have_same_setting(theirs, base) { return with_rows_of(ours, base, theirs) }
  none
}

// `sheet` with the rows that `other` has changed.
fn with_rows_of(sheet: Sheet, base: Sheet, other: Sheet) -> Sheet? {
  require sheet.rows.size == base.rows.size == other.rows.size
  claim if result is some(both) {
    have_same_setting(both, sheet)
      and has_rows(both.rows, base, sheet)
      and has_rows(both.rows, base, other)
  }

  var rows = List<Row>(), both = copy sheet
  for number, was in base.rows {
    invariant rows.size == number and every at, row in rows {
      (work_on(sheet.rows[at]) == work_on(base.rows[at]) or work_on(row) == work_on(sheet.rows[at]))
        and (work_on(other.rows[at]) == work_on(base.rows[at])
          or work_on(row) == work_on(other.rows[at]))
    }

    if work_on(other.rows[number]) == work_on(was) {
      rows.push(sheet.rows[number])
    } else if work_on(sheet.rows[number]) == work_on(was) {
      rows.push(other.rows[number])
    } else {
      return none
    }
  }

  if not both.take_words(rows) { return none }
  prove every at, row in rows { work_on(both.rows[at]) == work_on(row) }
  both
}
