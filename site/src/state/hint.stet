// The hint shows where the machine put its words, in the one row for which it was asked.
import ./easel

data RowId { portrait: Text, number: Size }

live caret_row = RowId { portrait: easel.in_hand.id, number: easel.typewriter.row }

var hinted_row: RowId? = none
pub live is_shown = @hinted_row == @caret_row

pub fn toggle() {
  @hinted_row = if @is_shown { none } else { @caret_row }
}
