import icons { Icon }
import widgets/toasts
import ./state/commission
import ./state/easel
import ./state/typing
import ./views/desk { Desk }
import ./views/letter_key { LetterKey }
import ./views/new_portrait { NewPortrait }
import ./views/progress { Progress }
import ./views/stage { Stage }
import ./views/word_field { press_anywhere }

view Page() {
  <div class="studio" on.keydown={press_anywhere(event)}>
    <header>
      <hgroup>
        <h1>"A Portrait in Words"</h1>
        <p>"Type it up close. Then step back."</p>
      </hgroup>
      <Toolbar/>
    </header>
    <main>
      <Stage/>
      <div class="panels">
        <Progress/>
        <Desk/>
        <LetterKey/>
      </div>
    </main>
    if commission.is_open { <NewPortrait/> }
    <toasts.ToastList/>
  </div>
}

view Toolbar() {
  <div class="row toolbar">
    <button
      class="icon ghost"
      aria-label="Undo"
      title="Undo"
      disabled={not easel.history.can_undo()}
      on.click={typing.undo()}
    >
      <Icon name={icons.undo_2}/>
    </button>
    <button
      class="icon ghost"
      aria-label="Redo"
      title="Redo"
      disabled={not easel.history.can_redo()}
      on.click={typing.redo()}
    >
      <Icon name={icons.redo_2}/>
    </button>
    <button on.click={commission.open()}><Icon name={icons.plus}/>"New portrait"</button>
  </div>
}
