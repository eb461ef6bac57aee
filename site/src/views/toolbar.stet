import icons { Icon }
import ../state/commission
import ../state/composer
import ../state/history
import ../state/keepsakes
import ../state/shelf
import ../state/typing

pub view Toolbar() {
  <div class="row toolbar">
    <Tool label="Undo" disabled={not history.can_undo} on.click={typing.retrace(:back)}>
      <Icon name={icons.undo_2}/>
    </Tool>
    <Tool label="Redo" disabled={not history.can_redo} on.click={typing.retrace(:forward)}>
      <Icon name={icons.redo_2}/>
    </Tool>
    <Tool label="Copy the words" on.click={keepsakes.copy_words()}>
      <Icon name={icons.clipboard_copy}/>
    </Tool>
    <Tool label="Download the picture" on.click={keepsakes.download_picture()}>
      <Icon name={icons.download}/>
    </Tool>
    <button class="ghost message" aria-haspopup="dialog" on.click={composer.open()}>
      "Message"
    </button>
    <button class="ghost end" aria-haspopup="dialog" on.click={shelf.open()}>"Shelf"</button>
    <button aria-haspopup="dialog" on.click={commission.open()}>
      <Icon name={icons.plus}/>"New portrait"
    </button>
  </div>
}

view Tool(label: Str, children: view(), ...button) {
  <button class="icon ghost" aria-label={label} data-tip={label} ...>children()</button>
}
