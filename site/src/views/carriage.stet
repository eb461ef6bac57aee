// The caret's row, enlarged, which slides along as a typewriter's carriage does.
import ../rules/ink { Shade }
import ../state/easel
import ../state/hint
import ../state/offers
import ../state/typing
import ./letters { Letters }

pub view Carriage() {
  live caret = easel.typewriter.column

  <div class="carriage">
    <div class="legend"><span>"Picture"</span><span>"Letter"</span><span>"Off by"</span></div>
    <div class="window">
      <div class="cells" style.--columns={easel.row.cells.size} style.--caret={@caret}>
        for column, shade in easel.row.shades key column {
          penciled = offers.preview.bytes.get(column - @caret)
          <Cell
            shade={shade}
            letter={penciled else easel.row.cells[column]}
            class.fixed={easel.row.fixed[column] != ink.space}
            class.penciled={penciled is not none}
            class.offered={penciled is not none and column >= @caret + typing.draft.size}
            class.hinted={hint.is_shown and easel.row.best.cells[column] != ink.space}
            class.caret={column == @caret + min(typing.draft.size, offers.preview.size)}
            on.click={typing.go_to(easel.typewriter.row, column)}
          />
        }
      </div>
    </div>
  </div>
}

view Cell(shade: Shade, letter: u8, ...div) {
  live excess = ink.darkness(letter) - shade

  <div class="cell" role="presentation" ...>
    <span class="shade" style.--shade={shade}>"{shade}"</span>
    <span class="letter"><Letters text={"{Char(letter)}"}/></span>
    <span class="excess" class.far={@excess.abs() > 2}>
      if @excess > 0 { "+{@excess}" } else if @excess < 0 { "−{-@excess}" } else { "·" }
    </span>
  </div>
}
