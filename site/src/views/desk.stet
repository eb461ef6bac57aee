// The panel beside the stage, which is about the row that the caret is on.
import icons { Icon }
import ../state/easel
import ../state/hint
import ../state/typing
import ./carriage { Carriage }
import ./word_field { WordField }

pub view Desk() {
  <div class="desk">
    <RowHeading/>
    <Carriage/>
    <WordField/>
    <RowButtons/>
  </div>
}

view RowHeading() {
  live number = easel.typewriter.row + 1
  live score = easel.row.score()

  <header>
    <div class="row-number">
      <h2>"Row {@number}"</h2>
      <button
        class="icon ghost"
        aria-label="Row above"
        disabled={@number == 1}
        on.click={typing.change_row_by(-1)}
      >
        <Icon name={icons.chevron_up}/>
      </button>
      <button
        class="icon ghost"
        aria-label="Row below"
        disabled={@number == easel.sheet.rows.size}
        on.click={typing.change_row_by(1)}
      >
        <Icon name={icons.chevron_down}/>
      </button>
    </div>
    <dl class="figures" class.matched={easel.row.is_scored() and @score.is_perfect()}>
      <div><dt>"Error"</dt><dd>"{@score.error}"</dd></div>
      <div><dt>"Machine’s best"</dt><dd>"{@score.lowest}"</dd></div>
      <div>
        <dt>"Score"</dt>
        <dd>
          if easel.row.is_scored() { "{@score.percent()}%" } else { "–" }
        </dd>
      </div>
    </dl>
  </header>
}

view RowButtons() {
  live is_machines = easel.row.typist == :machine

  <div class="row">
    <button
      class="small"
      disabled={not @is_machines and easel.row.is_blank()}
      on.click={typing.clear_row()}
    >
      if @is_machines { "Take over this row" } else { "Clear row" }
    </button>
    <button
      class="small"
      data-tip="Underline where the machine put its words"
      aria-pressed={hint.is_shown}
      disabled={@is_machines}
      on.click={hint.toggle()}
    >
      "Hint"
    </button>
    <button class="small" disabled={@is_machines} on.click={typing.hand_row_to_machine()}>
      "Let the machine type it"
    </button>
    <button class="small end" on.click={typing.carriage_return()}>
      "Next row"<Icon name={icons.corner_down_left}/>
    </button>
  </div>
}
