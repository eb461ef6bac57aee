// The page against a plain model of the shelf, in two tabs. Each portrait that's been started is in
// hand or on the shelf exactly once until it's removed, and is always as it was last left.
import random
import test_tabs { BrowserTab, open_tab, wait }
import ../helpers {
  on_shelf, open_from_shelf, open_sample, remove_from_shelf, saved_sheet, set_message,
  sheet_figures, shown_tone, start_portrait, title_in_hand,
}
import ../rules/saved { SavedSheet }

with test_tabs

type Step =
  | word
  | typist
  | message
  | tone
  | start
  | open
  | undo
  | redo
  | remove
  | reload
  | other_tab

// The sheet has its picture, tone, message, words and typists.
data Portrait { number: Int, sheet: SavedSheet, figures: List<Text>, tone: Text }

// `past` and `future` belong to the tab that made the last change, which is `author`.
data Model {
  in_hand: Portrait,
  shelf: List<Portrait> = [],
  past: List<Portrait> = [],
  future: List<Portrait> = [],
  started: Int = 0,
  author: Int = 0,
  active: Int = 0,
}

fn shown(tab: BrowserTab, number: Int) -> Portrait {
  Portrait { number, sheet: saved_sheet(tab), figures: sheet_figures(tab), tone: shown_tone(tab) }
}

// Returns the portrait that was in hand.
fn Model.take_up(edit self, take portrait: Portrait) -> Portrait {
  if portrait.number != @in_hand.number {
    @shelf.retain(other => other.number != portrait.number)
    @shelf.insert(0, @in_hand)
  }

  replace(edit @in_hand, portrait)
}

fn Model.forget_steps(edit self) {
  @past.clear()
  @future.clear()
}

fn Model.change_to(edit self, take portrait: Portrait) {
  if portrait == @in_hand { return }
  if @author != @active { @forget_steps() }
  @author = @active
  @future.clear()
  @past.push(@take_up(portrait))
}

// `pick` chooses the sitter or the place on the shelf.
fn Model.take_step(edit self, tab: BrowserTab, step: Step, pick: Int) {
  match step {
    :word | :typist => {
      if step == :word {
        for _ in 0..2 {
          tab.press_in("Word", "enter")
          @change_to(shown(tab, @in_hand.number))
        }
      } else {
        is_players = tab.is_enabled("Let the machine type it")
        tab.click(if is_players { "Let the machine type it" } else { "Take over this row" })
        @change_to(shown(tab, @in_hand.number))
      }
    }
    :message => {
      text = ["", "TO DAD", "HAPPY BIRTHDAY"][pick % 3]
      set_message(tab, text)
      @change_to(shown(tab, @in_hand.number))
      expect (@in_hand.sheet.message else "") == text
    }
    :tone => {
      tab.click(
        if tab.is_enabled("Darker") and pick % 3 > 0 or tab.is_disabled("Lighter") {
          "Darker"
        } else {
          "Lighter"
        }
      )
      @change_to(shown(tab, @in_hand.number))
    }
    :start => {
      title = start_portrait(tab, sitter: pick % 2)
      expect title_in_hand(tab) == title and saved_sheet(tab).message is none
      expect shown_tone(tab) == "Tone 0"
      @started += 1
      @change_to(shown(tab, @started))
    }
    :open => if not @shelf.is_empty() {
      open_from_shelf(tab, pick % @shelf.size + 1)
      @change_to(copy @shelf[pick % @shelf.size])
    }
    :undo => {
      tab.press_in("Word", "ctrl+z")
      if @author == @active and @past.pop() is some(earlier) { @future.push(@take_up(earlier)) }
    }
    :redo => {
      tab.press_in("Word", "ctrl+y")
      if @author == @active and @future.pop() is some(later) { @past.push(@take_up(later)) }
    }
    :remove => if not @shelf.is_empty() {
      remove_from_shelf(tab, pick % @shelf.size + 1)
      _ = @shelf.remove(pick % @shelf.size)
      @forget_steps()
    }
    :reload => {
      tab.reload()
      if @author == @active { @forget_steps() }
    }
    :other_tab => @active = 1 - @active
  }
}

fn Model.expect_shown(self, tab: BrowserTab) {
  expect shown(tab, @in_hand.number) == @in_hand and title_in_hand(tab) == @in_hand.sheet.title
  expect on_shelf(tab, parts: "h3, dd") == @shelf.flat_map(it => [copy it.sheet.title] + it.figures)
  expect tab.is_enabled("Undo") == (@author == @active and not @past.is_empty())
  expect tab.is_enabled("Redo") == (@author == @active and not @future.is_empty())
}

// A session takes some seconds in Chromium, which is why the seeds are few and aren't generated.
test "no portrait is lost, doubled or changed by another, whatever is done in two tabs" {
  set_time_limit(10m)
  var rng = random.new(each(0..3))
  tabs = [open_sample(), open_tab("/")]
  for tab in tabs { tab.set_reduced_motion(true) }
  tabs[0].type("Word", "web ")
  tabs[0].reload()
  var model = Model { in_hand: shown(tabs[0], 0) }
  for _ in 0..35 {
    // Most steps do little until there are several portraits, and Redo until there's been an Undo.
    step = if model.shelf.size < 2 and rng.chance(0.5) {
      Step.start
    } else if rng.chance(0.3) {
      if model.future.is_empty() { Step.undo } else { Step.redo }
    } else {
      Step.all[rng.below(Step.all.size)]
    }

    model.take_step(tabs[model.active], step, rng.below(1000))
    wait(50ms)
    model.expect_shown(tabs[model.active])
  }

  // Each portrait that's left comes back as it was.
  for _ in 0..model.shelf.size {
    model.take_step(tabs[model.active], :open, model.shelf.size - 1)
    model.expect_shown(tabs[model.active])
  }
}
