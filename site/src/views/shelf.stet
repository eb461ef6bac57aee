// The dialog that shows the portraits on the shelf.
import browser
import icons { Icon }
import widgets/dialog
import ../paint/scene
import ../rules/message
import ../rules/progress as progress_rules { Progress }
import ../rules/saved { Outline }
import ../rules/sheet { Sheet }
import ../state/shelf
import ../state/store
import ./progress { Figures }

pub view Shelf() {
  <dialog.Dialog class="shelf" aria-label="Shelf" on.close={shelf.close()}>
    <header>
      <h2>"Shelf"</h2>
      <button on.click={shelf.close()}>"Close"</button>
    </header>
    if shelf.shelved.is_empty() {
      <p class="empty">
        "When you start a new portrait, the one that you were on is kept here, to come back to."
      </p>
    } else {
      <ul tabindex="-1">
        for id in shelf.shelved row_height 140 {
          <li class="entry"><Entry id={id} text={store.holdings.texts.get(id) else ""}/></li>
        }
      </ul>
    }
  </dialog.Dialog>
}

view Entry(id: Str, text: Str) {
  live outline = saved.outline(text)

  if @outline is some(outline) {
    <Portrait id={id} text={text} outline={outline}/>
  } else {
    <Unreadable id={id} text={text}/>
  }
}

view Unreadable(id: Str, text: Str) {
  <div class="likeness unreadable"><Icon name={icons.triangle_alert}/></div>
  <div class="about">
    <hgroup>
      <h3>"Unreadable save"</h3>
      <p>"It couldn’t be opened. Its text is kept just as it was."</p>
    </hgroup>
  </div>
  <div class="row">
    <button class="small" aria-label="Download the unreadable save" on.click={shelf.download(text)}>
      "Download"
    </button>
    <Remove id={id} name="the unreadable save"/>
  </div>
}

view Portrait(id: Str, text: Str, outline: Outline) {
  var sheet: Sheet? = none

  task restore {
    restart on text

    @sheet = await shelf.restore_in_turn(text)
  }

  <div class="likeness" aria-busy={@sheet is none}>
    if @sheet is some(sheet) { <Likeness sheet={sheet}/> }
  </div>
  <div class="about">
    <hgroup>
      <h3>{outline.title}</h3>
      <p class="size">"{outline.format.columns} × {outline.format.rows}"</p>
      if not outline.message.is_empty() {
        <p class="message">"“{message.opening(outline.message)}”"</p>
      }
    </hgroup>
    if @sheet is some(sheet) { <Figures progress={Progress(sheet)}/> }
  </div>
  <div class="row">
    <button class="small" aria-label="Open {outline.title}" on.click={shelf.take_down(id)}>
      "Open"
    </button>
    <Remove id={id} name={outline.title}/>
  </div>
}

view Remove(id: Str, name: Str) {
  <button class="small ghost" aria-label="Remove {name}" on.click={shelf.ask_to_remove(id, name)}>
    "Remove"
  </button>
}

view Likeness(sheet: Sheet) {
  var surface: HTMLCanvasElement? = none

  task repaint {
    restart on sheet, @surface is none

    scene.paint_likeness(@surface?.get_context("2d") else return, sheet)
  }

  <canvas
    width={scene.likeness.width}
    height={scene.likeness.height}
    role="img"
    aria-label="The likeness in its letters"
    on.mount={@surface = element}
  ></canvas>
}
