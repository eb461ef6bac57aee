# Reviews

## 2027-01-09, at ac74a1c

**Tried,** on the built page in Chromium: typing, pastes, a phone keyboard's composed input, Undo,
double clicks, odd messages, odd photos (turned, narrow, 1 pixel, 108 megapixels), three phone
sizes, two windows, a killed browser, a full one with some 590 sheets, and a tab on the previous
version. On four miniatures at all five tones, both errors and the message's places, ties included,
agreed with a separate solver. I read the word list, and saw no misspelling.

### Bugs

**1. With a grand sheet in two windows, a word in one erases words saved by the other up to a second
earlier.**

- Input: start a Grand portrait with every row yours, and set the message "Happy birthday, Dad!".
  Open the page in a second window, and put each window's caret on a different blank row. In the
  first, press Enter twice, 0.25 s apart. 0.6 s later, press Enter in the second.
- Right: three words. README.md, as the owner asked, allows only that "two saves within a few
  milliseconds can lose one change".
- Seen: two words. The first window's second word had been saved, and was then gone from the save.
  Neither window warned, and Undo was disabled in the first. After 20 presses at that pace, a press
  1 s later lost two words. With no message, one 0.5 s later lost one. With forty message words, a
  word entered in one window 0.1 to 0.5 s after Darker or Lighter in the other was lost, three
  times in three. I saw no loss with a gap of 1.5 s or more, or in two tries at 40 × 36.

**2. Work that's waiting for room is thrown away when another tab types a word or opens a portrait.**

- Input: type "changes " on The Lodger, start a new portrait, and open a second tab. Fill the
  browser's storage. In the first tab, press Darker and type "web ill mew ". It shows them, and
  warns that they couldn't be saved. In the second tab, open The Lodger from the shelf.
- Right: the tone and the words "wait in the tab, with a warning, until a reload" (README.md), and a
  portrait comes back with the same tone and words.
- Seen: the first tab changed to The Lodger, its warning went away, and Undo was disabled. Nothing
  said that work was lost. Opened again, the portrait had tone 0 and no words. In the same way, a
  waiting message and two words went when the second tab typed "i " in another row of that sheet.

**3. Small: on a phone 320 wide, the shelf cuts off "Your score",** and its list scrolls sideways.
To see it, shelve a miniature with every row yours, and open Shelf. The shelf is meant to work on a
phone, so the label should be whole.

### For the owner to decide

README.md or the code gives these as they are, but each could hurt a player.

- **A finished sheet with a message may not change tone at all** (rule 14). I set "Happy birthday,
  Dad!" on a 40 × 36 sheet, and filled it with Enter. Lighter and Darker were both refused, each for
  five words, of which the page names one. That's just when the ticket wants the buttons. Should
  the message stay where it is instead?
- **A tab on the version before tones deletes typed words.** On a filled sheet at +2 with that
  message, one word typed in such a tab saved it at 0, without four words in other rows, and with no
  warning. README.md mentions only the tone and the message. From the code, a change to the word
  list would do the same if it moved a message. Adding 26 words moved none of three.
- **A saved word that's damaged, or no longer listed, is dropped in silence.** With CHANGES altered
  to CHANGEX in the save, the sheet opened without it, and wasn't called unreadable.
- **Punctuation joins a message's words, and the dialog doesn't show the result** (rule 7).
  "Mum/Dad love—always" becomes MUMDAD LOVEALWAYS, and "Ⓐnna" becomes NNA.
