// The dialog in which the player chooses what to type next.
import icons { Icon }
import widgets/dialog
import widgets/tabs
import ../rules/drawing { Format }
import ../rules/sheet { Share }
import ../state/commission { Source }
import ./drawing_canvas { DrawingCanvas }
import ./photo_picker { PhotoPicker }
import ./sketchpad { Sketchpad }

pub view NewPortrait() {
  <dialog.Dialog class="new-portrait" aria-label="New portrait" on.close={commission.close()}>
    <h2>"New portrait"</h2>
    <tabs.Tabs
      id="source"
      aria-label="Subject"
      items={Source.all}
      selected={commission.source}
      on.select={commission.set_source(value)}
    >
      view label(source) { {source.title} }
    </tabs.Tabs>
    <tabs.Panel id="source" class="subject">
      match commission.source {
        :sitter => <Sitters/>
        :sketch => <Sketchpad/>
        :photo => <PhotoPicker/>
      }
    </tabs.Panel>
    <Options/>
    <footer>
      <small>"The sheet that you’re on goes on the shelf."</small>
      <button on.click={commission.close()}>"Cancel"</button>
      <button class="primary" disabled={not commission.can_begin} on.click={commission.begin()}>
        "Start typing"
      </button>
    </footer>
  </dialog.Dialog>
}

view Sitters() {
  <div class="sitters">
    for at, sitter in commission.sitters key at {
      <button
        class="plain"
        aria-pressed={at == commission.chosen_sitter}
        on.click={commission.choose_sitter(at)}
      >
        <DrawingCanvas picture={sitter.drawing} aria-hidden="true"/>
        <span>{sitter.title}</span>
      </button>
    }
  </div>
  <button class="ghost more" on.click={commission.invite_sitters()}>
    <Icon name={icons.refresh_cw}/>"Other sitters"
  </button>
}

view Options() {
  <div class="options">
    <label>
      "Size"
      <select value={commission.format} on.change={commission.set_format(value)}>
        for format in Format.all {
          <option value={format.name}>"{format.title}, {format.columns} × {format.rows}"</option>
        }
      </select>
    </label>
    <label>
      "You type"
      <select value={commission.share} on.change={commission.set_share(value)}>
        for share in Share.all { <option value={share.name}>{share.title}</option> }
      </select>
    </label>
  </div>
}
