# Reviews

## 2027-01-09, at ac74a1c

**Tried,** on the built page in Chromium: typing, pastes, a phone keyboard's composed input, Undo,
double clicks, odd messages, odd photos (turned, narrow, 1 pixel, 108 megapixels), three phone
sizes, two windows, a killed browser, a full one with some 590 sheets, and a tab on the previous
version. On four miniatures at all five tones, both errors and the message's places, ties included,
agreed with a separate solver. I read the word list, and saw no misspelling.

### Bugs

**1. With a grand sheet in two windows, a word in one erases words saved by the other up to a second
earlier.**

- Input: start a Grand portrait with every row yours, and set the message "Happy birthday, Dad!".
  Open the page in a second window, and put each window's caret on a different blank row. In the
  first, press Enter twice, 0.25 s apart. 0.6 s later, press Enter in the second.
- Right: three words. README.md, as the owner asked, allows only that "two saves within a few
  milliseconds can lose one change".
- Seen: two words. The first window's second word had been saved, and was then gone from the save.
  Neither window warned, and Undo was disabled in the first. After 20 presses at that pace, a press
  1 s later lost two words. With no message, one 0.5 s later lost one. With forty message words, a
  word entered in one window 0.1 to 0.5 s after Darker or Lighter in the other was lost, three
  times in three. I saw no loss with a gap of 1.5 s or more, or in two tries at 40 × 36.

**2. Work that's waiting for room is thrown away when another tab types a word or opens a portrait.**

- Input: type "changes " on The Lodger, start a new portrait, and open a second tab. Fill the
  browser's storage. In the first tab, press Darker and type "web ill mew ". It shows them, and
  warns that they couldn't be saved. In the second tab, open The Lodger from the shelf.
- Right: the tone and the words "wait in the tab, with a warning, until a reload" (README.md), and a
  portrait comes back with the same tone and words.
- Seen: the first tab changed to The Lodger, its warning went away, and Undo was disabled. Nothing
  said that work was lost. Opened again, the portrait had tone 0 and no words. In the same way, a
  waiting message and two words went when the second tab typed "i " in another row of that sheet.

**3. Small: on a phone 320 wide, the shelf cuts off "Your score",** and its list scrolls sideways.
To see it, shelve a miniature with every row yours, and open Shelf. The shelf is meant to work on a
phone, so the label should be whole.

### For the owner to decide

README.md or the code gives these as they are, but each could hurt a player.

- **A finished sheet with a message may not change tone at all** (rule 14). I set "Happy birthday,
  Dad!" on a 40 × 36 sheet, and filled it with Enter. Lighter and Darker were both refused, each for
  five words, of which the page names one. That's just when the ticket wants the buttons. Should
  the message stay where it is instead?
- **A tab on the version before tones deletes typed words.** On a filled sheet at +2 with that
  message, one word typed in such a tab saved it at 0, without four words in other rows, and with no
  warning. README.md mentions only the tone and the message. From the code, a change to the word
  list would do the same if it moved a message. Adding 26 words moved none of three.
- **A saved word that's damaged, or no longer listed, is dropped in silence.** With CHANGES altered
  to CHANGEX in the save, the sheet opened without it, and wasn't called unreadable.
- **Punctuation joins a message's words, and the dialog doesn't show the result** (rule 7).
  "Mum/Dad love—always" becomes MUMDAD LOVEALWAYS, and "Ⓐnna" becomes NNA.

## 2027-01-09, a second look, at d79c56d

The code hasn't changed since the review above, and I didn't try its findings again.

**Tried,** on the released page in Chromium: reopening after a kill, in one tab and in two, and
after a removal. Also the Back button, blocked storage, the sketch in a full browser, where keys go
after a click, typing ahead of a slow page, 200 steps of Undo and Redo, 42 shelved sheets by
keyboard, cropping, line drawings, transparent and cut-off pictures, the download, sideways phones,
dark mode and high contrast. At 210 clicked cells, in all three sizes, at +1 with a message and from
three distances, the caret was right, and the offers' lengths and errors agreed with a separate
search. The phones were emulated.

### Bugs

**1. After the browser is killed, a word entered while the page loads erases the last words from
before the kill.**

- Input: start a Grand portrait with every row yours, set the message "Happy birthday, Dad!", and
  quit the browser. Open the page again and type "web ". After 7 s, type "ill mew banana " in the
  next row and "city jut " in the one below. After 3 s, kill the browser with SIGKILL. Open the
  page, and press Enter 0.4 s after it begins to load.
- Right: all six words, and the one that Enter took. README.md says that saves outlast "a browser
  that's killed", and the owner asked for that.
- Seen: WEB and the new word. The other five were gone, also after a reload, with no warning. From a
  copy of the same profile, with no key or a later one, all six came back.
- The key has to be early. It lost them at 0.15 to 0.6 s, and not at 0.8 s. At 40 × 36 with no
  message, it lost them up to 0.25 s, and not at 0.4 s. With the processor slowed four times, it
  still lost them at 2.5 s on the grand sheet, and at 1.5 s on the other.

**2. After a click on Undo, Enter undoes another word instead of taking the marked one.**

- Input: on a first visit, press Enter five times, for CHANGES FUSSY JUT FITFULLY IT. Click Undo with
  the mouse, and press Enter twice.
- Right: IT goes, and Enter goes on playing. An offer is still marked, and the page says "Enter
  takes the marked one". A click on Darker or a row's buttons hands the keys back in that way.
- Seen: only CHANGES FUSSY is left. Space undoes a word too. Once the next word is typed, Redo is
  disabled, so they can't be brought back. After a click on Up close, Enter and Backspace do nothing.

**3. On a phone held sideways, stepping back shows a bench and no face.**

- Input: on a touch screen of 844 × 390 or 740 × 360, scroll just far enough to reach Step back, and
  tap it.
- Right: "A slider backs away from the page until the likeness appears" (SPEC.md).
- Seen: three labels, the floor and the bench. All three frames are above the top of the screen, so
  you can't see a face while you use the slider, Lighter or Darker. At 900 × 400 the layout changes,
  and the sheet is about the screen's height.

**4. Small: in high contrast (forced colors), Hint shows nothing.** Press Hint on a first visit. It
should underline the machine's words, and the underline is the color of the paper. On the pad, the
four paints that aren't chosen look the same, the eraser among them.

### For the owner to decide

- **A sketch that had no room isn't saved when room is made,** though words are. I filled the
  browser with sheets, drew a stroke, removed nine sheets and reloaded. The pad was blank. The
  warning had stayed up, but has no Try again. One more stroke before the reload saves the sketch.
- **With site data blocked, only The Lodger can be played.** Start typing is refused with "The
  browser has no room", which isn't the reason. Should the player be able to go on without saving?
- **Wipe and "Draw on …" replace the saved sketch without asking,** and after a reload Undo stroke
  can't bring it back. Escape likewise drops a message that's being written.
- **A slow device misses the ticket's two seconds.** With the processor slowed four times, Darker
  took 2.9 s on a grand sheet with forty message words. Even at full speed, a shelf of such sheets
  took 5 s to fill its first screen, and froze the page for 0.7 s for each sheet.
