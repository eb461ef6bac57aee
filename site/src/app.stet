import widgets/dialog
import widgets/toasts
import widgets/tooltips
import ./state/commission
import ./state/composer
import ./state/handover  // Nothing calls this, but its tasks start with the page.
import ./state/news { BrowserNews, News }
import ./state/saver
import ./state/shelf
import ./state/sketchpad
import ./state/store
import ./state/swaps
import ./views/composer as composer_view { Composer }
import ./views/desk { Desk }
import ./views/letter_key { LetterKey }
import ./views/new_portrait { NewPortrait }
import ./views/page_keys { press_anywhere, release_anywhere }
import ./views/progress { Progress }
import ./views/shelf as shelf_view { Shelf }
import ./views/stage { Stage }
import ./views/toolbar { Toolbar }

with News = BrowserNews {}

// No portrait is removed until the player has said yes.
claim before store.remove(_) { dialog.confirm returned true }

// No portrait is saved or removed until all that a crash took is back.
claim before store.save(_, _) { news.has_recovered returned true }
claim before store.remove(_) { news.has_recovered returned true }

// Nothing goes around the store.
claim never uses store.save except [saver.try_to_save, swaps.swap_for]
claim never uses Storage.set except [store.save, store.remove, store.swap_parting, sketchpad.save]

view Page() {
  <div class="studio" on.keydown={press_anywhere(event)} on.pointerup={release_anywhere(event)}>
    <header>
      <hgroup>
        <h1>"A Portrait in Words"</h1>
        <p>"Type it up close. Then step back."</p>
      </hgroup>
      <Toolbar/>
    </header>
    <main>
      <Stage/>
      <div class="panels">
        <Progress/>
        <Desk/>
        <LetterKey/>
      </div>
    </main>
    if commission.is_open { <NewPortrait/> }
    if composer.is_open { <Composer/> }
    if shelf.is_open { <Shelf/> }
    <dialog.ConfirmDialog/>
    <toasts.ToastList/>
    <tooltips.Tooltips/>
  </div>
}
