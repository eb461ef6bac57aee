# A Portrait in Words

This page is a word puzzle made of typewriter art. You cover a small shaded face with real words,
whose heavy letters make its shadows and whose thin ones make its light. Then you step back. The
sheet turns out to hang in a gallery, between the picture and the machine's own best attempt, and
the words have become a face. You can download the sheet as a picture or copy it as text, and
nothing is sent anywhere.

## Running it

The page is written in Stet, whose web pages are experimental, and it has only been tried in
Chromium. The first of these commands is all that you need to play.

    stet run --watch                   # serves it at http://127.0.0.1:8080 (needs Node 22.15)
    stet prove --thorough              # proves the claims
    stet test --thorough --scripts     # runs the tests (needs Chromium)
    stet release                       # writes the site to site/dist
    SITE=site/dist slow/races.mjs      # races two real windows at random, for about three minutes

## Your first row

The blue cells are yours to type. Each has a shade from 0 to 9, and each letter has a darkness on the
same scale. The aim is to match them.

| 0 | 1 | 2 | 3 | 4 | 5 | 6 | 7 | 8 | 9 |
|-|-|-|-|-|-|-|-|-|-|
| space | I L | J T Y | C F U | S V X Z | K O P | A H N | D G R | B E Q | M W |

A first visit opens on The Lodger, with the caret in row 15. The bare row has an error of 131, the
machine's best is 26, and your score is 0%.

1. Type `changes` in the word field, and press Space. The word lands on these seven cells.

   | Letter | C | H | A | N | G | E | S | In all |
   |-|-|-|-|-|-|-|-|-|
   | The picture's shade | 3 | 7 | 6 | 6 | 6 | 6 | 5 | 39 |
   | The letter's darkness | 3 | 6 | 6 | 6 | 7 | 8 | 4 | |
   | The difference | 0 | 1 | 0 | 0 | 1 | 2 | 1 | 5 |

   Those cells cost 39 while they were bare, and now cost 5, so the error falls to 97. You've come
   34 of the 105 steps from 131 to 26, which scores 32%.
2. Press Enter four times, to take the page's first offer each time. The row now reads CHANGES FUSSY
   JUT FITFULLY IT, with an error of 59 and a score of 68%.
3. To match the machine, you often have to plan where the spaces fall. Click **Clear row**, and
   press Space to leave the first blue cell bare. Type `bananas costly jut cuff jut changes`, and
   press Space again. The error is 26, and the score is 100%.
4. Press Enter to go on to row 16, or click **Step back** to see the face so far.

## The keys and buttons

- **Enter a word** by typing it and a space, or pick an offer with a click, or with ↑, ↓ and Enter.
  The page offers the closest word of each length, if it beats bare paper or you've begun to type
  it. **Hint** underlines where the machine's words are.
- **Paste** several words at once. Any white space acts as a space. Anything but that and the letters
  A to Z is ignored, punctuation too, so "we'll" is WELL and "web,ill" is WEBILL. A paste stops at a
  refused word, and the page says how many words after it weren't typed.
- **Move** with a click, ← and →, Page Up and Page Down, or Shift+Enter for the next unfinished row.
  Backspace and Delete erase a whole word.
- **Undo** a change with Ctrl+Z, and redo it with Ctrl+Shift+Z. While the field has letters, Ctrl+Z
  drops just those. The Undo button drops them and undoes a change too.
- **Step back** with the slider. The whole picture, the slider and the tone's buttons fit on the
  screen together. On a phone that's held sideways, the controls are beside the picture.
- **Lighter** and **Darker** change the picture's tone, from any distance.
- **Message** works words of your own into the sheet, such as a name. Before you confirm, it shows
  the machine's error with and without them, and how many of your typed words they'd replace. Past
  ten words, those figures wait for a pause in your typing.
- **New portrait** gives you drawn sitters, a pad for your own sketch, or a photo, in three sizes.
  The machine can type some or all of the rows for you. On the pad, the arrows move the brush, and
  draw while you hold Shift. Space makes a dot.
- **Shelf** has the portraits that aren't in hand, with the most recently shelved first.

The keys go on playing after a click with the mouse, unless it opens a dialog or selects text. The
slider keeps the arrows. A button that's pressed from the keyboard keeps the focus, and a tap on one
brings up no keyboard.

## The rules

### The sheet

1. Every letter has one fixed darkness, and a space has none.
2. A row's error is the sum of its differences from the picture.
3. Besides your message, a row holds only whole words from the list, with spaces between them, so no
   word breaks across rows. Words may be repeated. A new word replaces any of yours that it overlaps
   or runs into.
4. The machine's benchmark for a row is the lowest error that the list allows around the row's
   message words. The machine's rows, its frame in the gallery and the hint all follow that.
5. A row's score is how far it has come from bare paper's error to the benchmark, rounded down. The
   machine's rows don't count toward your score, and nor does a row that's best left bare, unless
   you've made it worse. Your score for the sheet is worked out in the same way, from the errors of
   the rows that count, added up. A row with only its message words is bare paper, and isn't begun.
6. From a distance, your sheet is drawn from its letters alone. Each mostly melts into a smudge,
   which blends its darkness with its neighbors', and the blue guide is gone.

### The message

7. A message has up to 40 words, listed or not, which become capitals and may repeat. Any white
   space ends a word. Punctuation is ignored, and so are symbols such as emoji. A digit or a letter
   outside A to Z is refused and named. So are too many words, and a message that can't fit, with
   the reason. A refusal changes nothing, and keeps your text. Confirming no words removes the
   message, and confirming the same words again changes nothing.
8. The machine puts each word of the message on the sheet once, whole, in reading order, in any row.
   It takes the placing that lets it reach the lowest error for the whole sheet. In a tie the first
   word goes earliest, then the second, and so on. What you've typed has no say. Message words
   replace any of yours that they overlap or run into, and only Undo brings those back. Your other
   words stay, and so does each row's typist. An old message leaves blank cells in your rows.
9. Until you change it or the tone, the message is fixed. A word that would overlap or run into it is
   refused, and so are Backspace and Delete on it. Clearing, taking over or handing over a row leaves
   it. No offer clashes with it, and Enter steps past it. Its unlisted words don't join the list.
10. Up close, and in the downloaded picture, the message is in violet ink. From a distance it's in
    the same ink as the rest. Copied text includes it, and the shelf shows how it begins.

### The tone

11. A portrait has a tone from −2 to +2. Lighter takes one off and Darker adds one, and each is
    disabled at its end. A cell whose shade was 0 when the portrait was started stays 0. Any other
    has its starting shade plus the tone, held between 1 and 9. That's then the picture, for every
    other rule. So bare paper stays bare, no other cell becomes bare, and going back to a tone gives
    exactly the picture that it had before, even after a reload.
12. A change of tone drops any letters in the field. Your words, the caret, each row's typist and
    your distance stay as they are. The machine types its rows afresh.
13. The message is placed afresh for the new tone, by rule 8, so it may move. If it would then
    overlap or run into a word of yours, the press is refused, and the page names the first such
    word. Erase those words or remove the message, and the press goes through. A refused press
    changes nothing, not even the letters in the field, and says why.

### Undo

14. Each change is one step for Undo. That includes setting, changing or removing a message, changing
    the tone, and starting or opening a portrait. Undo and Redo swap portraits as Open does. Undo
    goes back 200 changes, or 50 on the pad, but not past a reload or another tab's change.

### The shelf, and saving

15. Each portrait that you've started is in hand or on the shelf, exactly once, until you remove it.
    New portrait shelves the one in hand, and Open swaps it with another. A portrait comes back with
    the same picture, tone, message, words, typists and scores, and nothing that you do to one
    changes another. Remove asks first, is final, and clears Undo and Redo.
16. The sheet, the shelf and your sketch are saved in the browser, and every tab shares them. They
    outlast a reload, and a browser that's killed. A photo is kept only until a reload. The shelf's
    only limit is the browser's room, about 5 MB, which holds some 580 of the largest sheets. If a
    change of portrait can't be saved, the page says so, and you stay on your sheet.
17. A sheet that an earlier version of the page saved still opens. A new portrait has no message and
    a tone of 0, and so does a save from before those.
18. A save that can't be restored is kept untouched on the shelf, marked as unreadable, to download
    or remove. If it was in hand, the page says so and shows The Lodger. A save whose message is
    damaged, or whose tone is out of range, is one of those.

### Other tabs, crashes and a full browser

19. A change shows at once, and is saved as soon as the tab has heard of what other tabs have saved.
    If one of them has just changed the same sheet, both changes are kept. The one that comes to be
    saved later is refused, with a notice, if both changed the same row, if both changed the tone or
    the message, if a word is where the message now goes, or if the other tab has changed portraits.
20. A page saves nothing until the browser's database has answered it, by when Chromium has put back
    all that a crash took. An earlier change waits, and so do New portrait, Open and Remove. If a
    page is closed or reloaded before it could save a change, that waits for the next page to open.
    In both cases the change is then kept or refused by rule 19.
21. A tab that missed another's change of portrait, as a frozen one can, refuses its next key and
    shows the new portrait. A key is also refused in a row that another tab has changed, until this
    one has shown that. If another tab changes the portrait or the figures under the Message dialog,
    Confirm does nothing the first time, says why, and keeps your text.
22. Words, a tone or a message that there's no room for wait in the tab, with a warning. Whatever
    other tabs do, that tab stays on its sheet until it's saved or reloaded. It tries again at each
    change, at Try again and when a portrait is removed, and once it's saved, every tab has that
    sheet in hand.
23. If another tab has meanwhile changed or removed the portrait, a sheet that was waiting for room
    is saved as a separate one, and the page says so. The portrait that other tabs have in hand can't
    be removed.

## The limits

### Where work can still be lost

- Two saves within a few milliseconds can lose one change. That's 4 ms, and one more for each time in
  a row that the tab has tried to save and found itself busy.
- A change isn't safe from a crash until it's saved. On the largest sheet that takes about 0.04 s,
  and longer while keys come faster than the page can draw them. A page that's closed while it's
  stuck on a slow change, or while the browser is full, may not get to pass that change on.
- If the browser's database fails to answer as the page opens, the page goes on to save without it,
  and may then erase the last minute before a crash.
- Work that's waiting for room goes when its tab is closed or reloaded. With site data blocked,
  nothing is saved, no new portrait can be started, and the page blames a lack of room.
- If a message is refused for another tab's save just after Confirm, its text has to be written
  again. Escape drops a message that's being written, without asking.
- A sketch that had no room isn't saved when room is made, until the next stroke. Wipe and "Draw on
  …" replace the saved sketch without asking, and after a reload Undo stroke can't bring it back.
  Two windows that draw at nearly the same time can lose a stroke.
- A saved word that's damaged, or no longer in the list, is left out when its sheet is opened, with
  no warning. So are any words in the way of a message that a change to the list has moved.
- A tab that still has an earlier version of the page can save over newer work. The first version
  doesn't see that at all. One from before messages doesn't show a message, and drops it if it saves
  that sheet. One from before tones shows the sheet at 0, with its message placed for that and
  without any words that are then in its way, and keeps it so if it saves.

### Other limits

- The word list has about 7,400 words and was written for this page, so it lacks many good ones.
- A finished sheet that has a message can seldom change tone, since the message nearly always moves
  into a typed word (rule 13).
- The Message dialog doesn't show the words that it has read. Punctuation joins them, so "Mum/Dad"
  becomes MUMDAD without warning.
- A message is placed afresh whenever its sheet is opened, and goes where it was unless the word list
  has changed. On the largest sheet that adds nearly a second.
- A slow device keeps you waiting. With the processor slowed four times, Darker took 2.9 s on the
  largest sheet with forty message words. Even at full speed, a shelf of such sheets took 5 s to
  fill its first screen, and froze the page for 0.7 s for each sheet.
- On a phone that's 320 pixels wide, the shelf cuts off the label "Your score", and its list scrolls
  sideways.
- In high contrast (forced colors), the hint's underline can't be seen. On the pad, the four paints
  that aren't chosen look the same, the eraser among them.

## What's proved

These hold for every picture, at every tone, after any edits. They all have four limits.

- They're about the game's rules. That each key, button and dialog uses its rule on the sheet that
  you see, and that the page shows the answer, is only tested.
- Nothing proves that your work is kept. The proofs say what a tab does with the saves that it has
  heard of. That the browser has told it of them all by then is only tested.
- A proof can't see the canvas, so those about painting say only what the painting code is given.
- They don't rule out a panic. An index or a sum that isn't proved safe is checked as the page runs.

**The sheet (rules 1, 2 and 4)**

- A space has no darkness, and every letter's is between I's and M's.
- A row's error is the sum of its differences from the picture.
- The machine's attempt is a legal row, its error is right, and no legal row with the same message
  words has a lower one. So nothing that you can type beats a benchmark.
- A sheet has the rows and columns of one of the three sizes, and the caret is on it.

**Typing (rule 3)**

- Every row, yours or the machine's, holds only its message words and whole words from the list,
  within its own width.
- A word is accepted exactly when it's in the list, it fits, it neither overlaps nor runs into a
  message word, and the row is yours. It's then at the caret, the words that it overlaps or runs into
  are gone, and the row's other words are where they were. A word that's refused changes nothing.
- Backspace and Delete erase just the one word, and not the machine's or the message's. Clearing a
  row leaves it yours, with only its message words, and handing it over gives it the machine's
  attempt.
- None of those changes the picture, its tone, the message or another row, and no move of the caret
  changes the sheet.
- The field lets every listed word through, in capitals or not. Each word that white space has
  ended is tried on the sheet, until one is refused. A key is also refused if the page finds that
  another tab has changed portraits, or the caret's row. A refusal has a reason.
- A change to the sheet is one step for Undo, and a move of the caret or a refusal isn't. Each
  change, Undo and Redo is handed on to be saved.
- While the field has letters, Ctrl+Z empties it and undoes nothing.
- An offer is a word that would be accepted, so it never clashes with the message. It begins with
  your letters, and its error is right.
- The search for offers finds the closest word of each length that begins with your letters. If
  you've typed none, it may leave out those that are no better than bare paper.

That the search is run on all the free cells at the caret, and that all it finds is offered, is only
tested. So are which characters are white space, that pasted words are typed once each and in order,
and the count of those that aren't.

**The message (rules 8 and 9)**

- Every sheet has each word of its message once, whole and in reading order.
- No other placing of it, with any listed words around it, has a lower error than the machine's.
- The search finds a placing whenever there is one, and the error that it gives is the one that the
  machine then reaches.
- Setting a message keeps the picture and each row's typist. In your rows, just the words that it
  overlaps or runs into are gone, and the old message leaves blank cells.
- A new portrait has no message. When Enter skips ahead in a row, it stops clear of the message.

How a tie is broken, how your text is read, and the count of words that would be replaced are only
tested.

**The tone (rules 11 to 13)**

- A sheet's picture is always its starting picture at its tone, by rule 11's formula, and no edit
  changes the starting picture. So the same tone always gives the same picture. Bare paper stays
  bare, and no other cell becomes bare.
- A new portrait is at 0. If a sheet is restored from its save, it has the same starting picture and
  tone.
- Lighter takes one off and Darker adds one. Your words, the caret and each row's typist stay as they
  were. The message keeps its words, but they may move.
- A refused press leaves the sheet and the caret as they were, and has a reason. With no message, a
  press is refused only at the end of the range, or because another tab has changed portraits or the
  caret's row.

With a message, it's only tested that a press goes through whenever rule 13 allows it. So are that
a save whose tone is out of range is unreadable, and what happens to the letters in the field and to
your distance.

**The shelf (rules 15 to 18)**

- Each portrait that was read from the browser is on the shelf exactly once, unless it's in hand.
- The page opens with the portrait that was last in hand, unless that can't be restored. The sheet
  that stands in for it is kept apart, so typing there can't write over the unreadable save.
- Saving one portrait never writes over another.
- A change of portrait goes through exactly when the tab finds that the old sheet is saved, and the
  new one's save succeeds. Otherwise the page says so. A sheet from the shelf is saved with the text
  that it had. Starting or opening a portrait is one step for Undo.
- A saved portrait is removed only after a question has been answered yes.
- The shelf calls a save unreadable exactly when it can't be restored.

Reading the browser's storage, the shelf's order, and which portrait a button acts on are only
tested. So are how a tab knows that its sheet is saved, that a sheet's save can be restored, and that
its words, message and typists come back as they were.

**Other tabs, and crashes (rules 19 to 23)**

- When a tab takes in other saves, a sheet that's waiting for room stays as it is, and goes on
  waiting. If its portrait has been changed or removed, it takes a new id.
- A change that's yet to be saved is either kept or refused with a notice. If it's kept, the sheet
  has every row, tone and message that either tab changed.
- A change is saved under its own portrait's id, and only after a wait for other tabs' saves and then
  a check of the stored portrait.
- No portrait is saved or removed until the page has found that a crash's losses are back.

That the waits are long enough, that the check sees every change, and that two changes are kept
whenever they don't clash are only tested. So are which rows count as not yet shown, the warning, the
notice of a separate portrait, and what a closing page passes on.

**Scores (rule 5)**

- A score follows rule 5's formula. It's from 0 to 100%, is 100% exactly when the error equals the
  benchmark, and never falls when the error does.
- The rows that count are exactly those that rule 5 names. Your totals are the sums over those rows,
  and the whole sheet's error and the machine's are the sums over all rows.
- A sheet is called a perfect likeness exactly when some row counts and every row has the lowest
  possible error.

**The canvas (rules 6 and 10)**

- Your frame, the machine's frame and each likeness on the shelf are lettered with their own
  letters. Their smudges are made from those letters, and never from the picture.
- A smudge is half its own letter's darkness, and a quarter each neighbor's. At the ends of a row,
  the letter stands in for the neighbor that it lacks.
- Only the message is marked for violet ink, and only in your frame and the downloaded picture.
- From a quarter of the way back, your frame has no guide, margins, caret or violet.
- The label under "Yours" has your sheet's error, and the machine's label has its own. The margin
  has each row's own score, for just the rows that count.

That each of these lands in the right frame, and that nothing else is painted there, is only tested.

## What's only tested

The section above names what's only tested beside each proof. These parts rest on tests too.

- Tests check the table of darknesses, and that each letter has ink in proportion to it, in the
  typeface and on the canvas.
- The word list has been proofread, and tests check how it's read and its words' endings, but no
  dictionary was used to check it. A word that isn't in capitals stops the build.
- Random sessions on the page are compared with a plain model of the rules, along with the figures
  that are shown after each key. They cover the keys and buttons, Undo, Redo, saving and reloading.
  They also set, change and remove messages, and change the tone with and without one. Another test
  plays "Your first row".
- Tests read messages, and try each refusal. On small pictures, a message's placing is compared with
  trying every one, ties included.
- Random sessions in two tabs are compared with a plain model of the shelf. Other tests fill the
  browser, damage saves, and open one from the earlier version.
- Tests check that a tab takes in another's saves before it changes the sheet or the sketch. Random
  sessions in two tabs of a browser that's sometimes full check that no word is lost.
- Scripts race two real windows on the largest sheet, and kill Chromium and press a key as the page
  loads again. Both were also tried by hand with the processor slowed, and the kill with a full
  shelf. That Chromium answers the page only after it has put back a crash's losses is something
  that the script sees, and not a promise of Stet's.
- Tests check where the keys go after each button, by mouse, finger and key, and the layout on 63
  shapes of screen. The phones were emulated.
- Tests check the order of the offers, the hint, where the caret starts in a row, and which rows of a
  new sheet are yours.
- Tests draw and save a sketch, frame a photo, and turn those or a sitter into shades.
- All that's shown is only tested. Page tests read back the figures and the offers, and sample the
  canvas's pixels. They see that from a distance the same letters look the same whatever the
  picture, that each label follows its own sheet's error, and that a margin's score has the right
  number of digits.

A few things were only checked by hand. The shapes of the painted digits, whether a face looks like
one, and the violet in the downloaded picture were checked by eye, and a test sees only that the
message's ink is lighter there. The largest sheet was timed in Chromium. A message of forty words
takes under two seconds: about 0.6 s to open the dialog, 0.15 s to place them and up to 0.4 s to
confirm. A change of tone takes about 0.3 s, or 0.8 s with that message.

## The code

The code is in site/src, in four folders.

- **rules/** has the game and its claims, with no vars or views. row.stet, sheet.stet and
  typewriter.stet have the types that keep the rules. sheet_refitting.stet fits a sheet's rows around
  its message, and progress.stet adds up how the player is doing. benchmark.stet is the search for a
  row's words, and placing.stet and plan.stet are the search for a message's places. hand.stet says
  what a tab finds when another has saved, and what becomes of a change that isn't yet saved.
- **state/** has the vars, with a file for each job.
- **paint/** draws the canvas.
- **views/** has the markup. page_keys.stet has the keys and the focus of the whole page.

A word goes from key to storage through these files in state/.

1. typing.stet takes the letters from the field, and says why if the word is refused.
2. easel.stet has the portrait in hand. It catches up with other tabs, makes the change as a step in
   history.stet, and marks it as due to be saved.
3. saver.stet waits until news.stet says that saving is safe, and tries again if there's no room.
4. store.stet writes the sheet to the browser's storage.

Beside that path, undoing.stet does Undo and Redo, and swaps.stet starts, opens and removes
portraits. handover.stet passes a closing page's change to the next page, and notices.stet says when
a change has met another tab's work. toning.stet has Lighter and Darker, hint.stet has the hint, and
seat.stet brings the player back from a dialog. The claims in app.stet, paint/ and state/ are about
which calls are made, and rely on Stet's experimental model of a page.

In the code, a *gray* is how dark a pixel is, a *shade* is how dark a cell is, and the *tone* is the
number that Lighter and Darker change.

A test that has a second tab, real or faked, goes in site/src/tabs. Any other goes beside the file
that it's about, and helpers.tests has what they share. The scripts in test/ and slow/ drive a real
Chromium. The spec functions and the tests' plain models are kept apart from the code that they
check, however alike they look.

The page uses Stet's look, icons, dialog, tabs, toasts, tooltips, combobox, uploads, cropper and
undo. It leaves three parts that might seem to fit. extra/zoomable only zooms in from the whole
picture, where this page backs away from it and changes what's drawn. widgets/shortcuts leaves
Ctrl+Z and plain keys to a text field, and here the field nearly always has the focus.
extra/data_table is for rows to sort, filter and select, where the shelf is a list of pictures in
one fixed order.
