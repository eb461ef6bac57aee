// Random sessions in two tabs, judged only by whether work is lost. Each word goes in a row that no
// other word has had, so the row's number tells it from the rest, whichever portrait it ends up on.
import random
import test_tabs { BrowserTab, open_tab, wait }
import ../helpers {
  copied_rows, decoded, is_warning, key_in_hand, on_shelf, open_from_shelf, open_sample,
  remove_from_shelf, says_separate, stage, start_portrait, stored_text,
}

with test_tabs

fn type_in_row(tab: BrowserTab, row: Int) {
  zoom = tab.bounding_box(stage).width / 800.0
  tab.point_at(stage, 210.0 * zoom, (40.0 + (F64(row) + 0.5) * 720.0 / 27.0) * zoom)
  tab.pointer_down()
  tab.pointer_up()
  tab.paste("Word", "owl ")
}

// For each saved portrait, the rows that have a word.
fn saved_words(tab: BrowserTab) -> Map<Text, List<Int>> {
  var words = Map<Text, List<Int>>()
  for name in tab.stored_keys(:unsent).filter(name => name.starts_with("portrait/")) {
    words[name] = []
    for row, saved in decoded(stored_text(tab, name)).rows {
      if saved.text.contains("OWL") { words[name].push(row) }
    }
  }

  words
}

fn is_saved(tab: BrowserTab, row: Int) -> Bool { saved_words(tab).any((_, rows) => rows.has(row)) }

// No portrait has lost a word, and no more have gone than were removed.
fn expect_kept(before: Map<Text, List<Int>>, after: Map<Text, List<Int>>, removed: Int) {
  expect before.count((name, _) => not after.has(name)) <= removed
  for name, rows in before {
    if after.get(name) is some(now) { expect rows.all(row => now.has(row)) }
  }
}

type Step = word | word_with_no_room | start | open | remove | try_again

fn take_step(tab: BrowserTab, step: Step, row: Int) {
  match step {
    :word | :word_with_no_room => {
      tab.set_storage_full(step == :word_with_no_room)
      type_in_row(tab, row)
      tab.set_storage_full(false)
    }
    :start => start_portrait(tab)
    :open => if not on_shelf(tab).is_empty() { open_from_shelf(tab, 1) }
    :remove => if not on_shelf(tab).is_empty() { remove_from_shelf(tab, 1) }
    :try_again => if is_warning(tab) { tab.click("Try again") }
  }

  wait(600ms)
}

// A session takes some seconds in Chromium, which is why the seeds are few and aren't generated.
test "words that had no room stay, with a warning, until they're saved, and erase none that were" {
  set_time_limit(10m)
  var rng = random.new(each(0..3))
  tabs = [open_sample(), open_tab("/")]
  for tab in tabs { tab.set_reduced_motion(true) }
  tabs[0].type("Word", "web ")

  // For each tab, the rows that are waiting, and the portrait that they were typed on, as it was.
  var waiting = [List<Int>(), List<Int>()], typed_on: List<(Text, Text)> = [("", ""), ("", "")]
  for row in 3..27 {
    who = rng.below(2)
    step = if rng.chance(0.3) { Step.word_with_no_room } else { Step.all[rng.below(Step.all.size)] }
    if step == :word_with_no_room {
      name = key_in_hand(tabs[who])
      if waiting[who].is_empty() { typed_on[who] = (name, stored_text(tabs[who], name)) }

      waiting[who].push(row)
    }

    before = saved_words(tabs[who])
    is_changed = typed_on.map(((name, text)) => tabs[who].stored(:unsent, name) != text)
    take_step(tabs[who], step, row)
    expect_kept(before, saved_words(tabs[who]), if step == :remove { 1 } else { 0 })
    expect step != :word or is_saved(tabs[who], row)

    for at, tab in tabs {
      if waiting[at].is_empty() { continue }
      if waiting[at].all(it => is_saved(tab, it)) {
        // They're apart only if their portrait has changed, as it may have in this very step.
        (name, text) = typed_on[at]
        is_apart = saved_words(tab).get(name)?.has(waiting[at][0]) != true
        expect if is_apart { tab.stored(:unsent, name) != text } else { not is_changed[at] }
        expect not is_warning(tab) and says_separate(tab) == is_apart
        if says_separate(tab) { tab.click("OK") }
        waiting[at].clear()
      } else {
        shown = copied_rows(tab)
        expect is_warning(tab) and waiting[at].all(it => shown[it].contains("OWL"))
      }
    }
  }
}
