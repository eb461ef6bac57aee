# A Portrait in Words

A word puzzle made of typewriter art. Cover a small shaded face with real words, whose heavy letters
make its shadows and whose thin ones make its light. Then step back: the sheet turns out to hang in a
gallery, between the picture and the machine's own best attempt, and the words have become a face.

It's written in Stet, whose web pages are experimental. It has only been tried in Chromium.

    stet run --watch                   # serves it at http://127.0.0.1:8080 (needs Node 22.15)
    stet prove --thorough              # proves the claims
    stet test --thorough --scripts     # runs the tests (needs Chromium)
    stet release                       # writes the site to site/dist

## How to play

The blue cells are yours to type. Each has a shade from 0 to 9, and so does each letter.

| 0 | 1 | 2 | 3 | 4 | 5 | 6 | 7 | 8 | 9 |
|-|-|-|-|-|-|-|-|-|-|
| space | I L | J T Y | C F U | S V X Z | K O P | A H N | D G R | B E Q | M W |

- **Type a word and Space,** or pick an offer with a click, or with ↑, ↓ and Enter. The page offers
  the closest word of each length. Taking the first one each time gets close, but to match the
  machine you often have to plan where the spaces fall. **Hint** underlines where its words are.
- **Move** with a click, ← and →, Page Up and Page Down, or Shift+Enter for the next unfinished row.
  Backspace and Delete erase a whole word. Ctrl+Z undoes a change, even a new portrait.
- **Step back** with the slider.
- **New portrait** gives you drawn sitters, a pad for your own sketch, or a photo, in three sizes.
  The machine can type some or all of the rows for you.

The sheet is saved in the browser, and can be downloaded as a picture or copied as text. The undo
history, and a sketch or photo that you haven't started typing, last only until a reload. Nothing is
sent anywhere.

## The rules

1. Every letter has one fixed darkness, and a space has none.
2. A row's error is the sum of its differences from the picture.
3. A row holds only whole words from the list, with spaces between them, so no word breaks across
   rows. Words may be repeated. A new word replaces any that it overlaps or runs into.
4. The machine's benchmark for a row is the lowest error that the list allows.
5. A row's score is how far it has come from bare paper's error to the benchmark, rounded down. The
   machine's rows don't count toward your score, and nor does a row that's best left bare, unless
   you've made it worse.
6. From a distance, your sheet is drawn from its letters alone. Each melts into a smudge of its own
   darkness, and the blue guide is gone.

## What's proved

These hold for every picture and every sequence of edits, undos and reloads.

- Every row, yours or the machine's, holds only whole words from the list, within its own width.
- A word is accepted exactly when it's in the list, it fits, and the row is yours. It's then at the
  column that was asked for. A word that's refused changes nothing.
- A row's error is the sum of its differences from the picture.
- The machine's attempt is a legal row, its error is right, and no legal row has a lower one.
- A score is from 0 to 100%, is 100% exactly when the error equals the benchmark, and never falls
  when the error does.
- A sheet is called a perfect likeness only if every row of it has the lowest possible error.

## What's only tested

- The table of darknesses, and that each letter of the page's typeface has ink in proportion to it.
- Reading the word list. It has about 7,400 words and was written for this page, so it lacks many
  good ones, and no dictionary was used to check it.
- The offers, the hint, the caret, the totals for a sheet, saving and undo.
- Turning a sitter, a sketch or a photo into shades.
- All that's shown. Page tests read back the figures, the offers and some of the canvas's pixels.
  The digits that are painted on the canvas, and whether a face looks like one, were checked by eye.

## The code

In site/src, rules/ has the game and its claims, with no vars or views. benchmark.stet is the search,
and row.stet has the type that keeps the rules. paint/ draws the canvas, state/ has the vars, and
views/ has the markup.

The page uses Stet's look, icons, dialog, tabs, toasts, tooltips, combobox, uploads, cropper and undo.
It leaves two parts that might seem to fit. extra/zoomable only zooms in from the whole picture,
where this page backs away from it and changes what's drawn. widgets/shortcuts leaves Ctrl+Z and
plain keys to a text field, and here the field nearly always has the focus.
