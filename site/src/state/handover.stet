// A page that's closing can't wait to hear of other tabs' saves, so it can't save. The next page to
// open does that for it, unless Back brings this one back first.
import ../rules/hand { Parting }
import ../rules/saved
import ./easel
import ./saver
import ./store

task hand_over_on_leaving {
  loop {
    await Window.wait_for(["pagehide"])
    if not saver.save_soon.running { continue }
    (id, text) = (copy easel.in_hand.id, saved.encode(easel.sheet))
    store.swap_parting(Parting {
      id,
      text,
      seen: store.holdings.texts.get(id),
      saving: easel.held.saving,
    })

    await Window.wait_for(["pageshow"])
    store.swap_parting(none)
  }
}

task take_over_on_opening { easel.resume(store.swap_parting(none) else return) }
