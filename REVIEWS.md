# Reviews

Bugs 1 to 4 below have been fixed, and so has the choice that was offered under "As agreed". The owner
has decided that the other points stay as they are.

## 2027-01-08, of e3d478c

Two bugs were found, both in how words get into the list. None was found in splitting or sorting.

**What was tried,** on the built page in Chromium. In the inputs, ⏎ is a new line and ⇥ is a tab.
- 100 random dictionaries of 150 words, with long letters, accents, capitals, glottal stops, affixes
  and breaks, and random choices both agreed and on trial. The list and the book always matched a
  separate model, and no heading came twice. 300 links were followed and stepped back, with no fault.
- Pasting from a spreadsheet, editing words, Undo, two tabs, full storage, a saved copy and a file
  that were cut short, and replacing the work and getting it back.
- 5,000 and 20,000 words, which came back unchanged from a download. A change took about 0.5 and
  2 seconds. Printing and a phone's screen weren't tried.

### Bugs

**1. A spreadsheet's meaning that begins with a line break is turned into words.**
- Input: with the alphabet `a e i k m r s u w y`, paste `ka⇥"⏎sea⏎wave"⏎ma⇥hand⏎` into "Add words".
  That's how a spreadsheet copies two rows, if the first meaning has an empty line and then sea and wave.
- Right answer: two words, ka meaning "sea wave" and ma meaning "hand". README.md says that "a
  spreadsheet's meaning that has several lines is put on one", and gives no exception.
- What it did: it said "Added 4 words." and closed the form. The meaning of ka is `"`, and `sea` and
  `wave"` are headwords in the book. The form gave no warning, and `sea` has only declared letters.
  Likewise `ka⇥"⏎fish"` gives ka meaning `"`, and the word `fish"`.

**2. Moving a break while correcting the spelling agrees to it, with no trial.**
- Input: with the alphabet `a g i k m n ng s t ts u`, add `an|gatsa = path`, `anu`, `angatu` and
  `angati`. Edit angatsa to `angat|sá`, and save.
- Right answer: the change of breaks is on trial, and the book keeps a·n·g·a·ts·á first until it's
  agreed. README.md says that a break "is on trial until it's agreed", and that "correcting the
  spelling doesn't settle that". Editing it to `angat|sa`, with no accent, does start a trial.
- What it did: nothing is on trial, and no word is shown as moved. The agreed break is gone, and the
  book at once has anu, angati, angatsá (a·ng·a·t·s·á), angatu. Only Undo brings the old break back.

### For the owner to decide

README.md names each of these gaps, and each was seen.

- **By their letters, only spaces and the plain hyphen are passed over.** The ticket says "whatever
  stands before the first or after the last". But `=ka`, `*ka`, `(ka)` and `…re` each get a heading
  of their own at the end of the book, and `ka=` and `ka?` come after kaya. So it is with `–re` and
  `‑re`, whose en dash and non-breaking hyphen look like the hyphen and may come from a word processor.
  They're flagged, but no choice files them under r. Should punctuation be passed over too?
- **"Start your own" and then a reload lose the old work for good,** unless it was downloaded. The
  page does say so first.
- **A word's cell of two lines, pasted with no column after it,** becomes two words: `"ka⏎kama"` gives
  `"ka` and `kama"`.
- **An undeclared accent, or tone that's written as a number, outweighs later letters:** pera, puma,
  pêru, and with 1 and 2 as letters, ma1, ma1ka, ma2.

## 2027-01-08, of 75b6c02

A second look at the same code, where the review above didn't go. It found two more bugs, again in how
words are edited and added. The two above are still open.

**What was tried,** on the built page in Chromium. It all worked, apart from what's listed below.
- Printing 1,200 entries to PDF, in light and dark mode and on two sizes of paper, with one meaning of
  1,200 words. The PDF's text had every entry once, in the book's order.
- A phone's screen, 360 pixels wide: the stepper, the list, the alphabet's form and the book.
- Moving letters by mouse and by keyboard, searching for affixes, accents and glottal signs, typing
  with dead keys, and Ctrl+Z in fields and forms.
- An alphabet with İ, ǅ, Adlam, quotes and odd spaces, downloaded and opened in another browser.
  Pasting the downloaded list back, opening an older file, and killing the browser after a change.
- Correcting a spelling while one of its breaks is on trial.
- 5,000 words pasted on one line with commas. They become one flagged word, and the page then takes
  about 20 seconds to open.

No real phone, printer or other browser was tried.

### Bugs

**3. Correcting a spelling while a break is on trial can move or drop the agreed break.** Unlike in
bug 2, no bar is moved by hand. Both inputs have the alphabet `a g i k m n ng nk s t ts u`.
- Input: add `tsat|sa = path`, `kutu` and `kutsa`. Remove the break in tsatsa with the scissors, which
  starts a trial. Edit tsatsa to `kutsatsa`, save, and open the book.
- Right answer: kutu, kutsa, kutsatsa (k·u·ts·a·t·s·a). The agreed break is in the last syllable, and
  README.md says "that an agreed break follows a corrected spelling". With no trial under way, adding
  ku to the word gives just this book.
- What it did: the book has kutsatsa (k·u·t·s·a·ts·a) first. That's `kut|satsa`, a break that nobody
  marked or agreed. "Go back to what was agreed" keeps it, and nothing says that it moved.
- Second input: add `an|gatsa = path`, `anu` and `anka`. Mark a break in its ts with the scissors. The
  word's form now shows `an|gat|sa`. Change only the g, to give `an|kat|sa`, and save.
- Right answer: the book has ankatsa (a·n·k·a·ts·a), anu, anka, as it does with no trial under way.
  The agreed bar wasn't touched, and "a trial changes nothing that's printed".
- What it did: the book has anu, anka, ankatsa. After "Go back to what was agreed", the word has no
  break at all.

**4. A word is added twice if its accent is stored in the other way.**
- Input: with the alphabet `a e i k m r s u w y`, add `má = hand`, with á as U+00E1. Then add
  `má = hand`, with a and U+0301. Two members' keyboards or files can differ so, and it can't be seen.
- Right answer: one entry, and the page says that it left out a repeat. README.md says that "adding a
  word again with the same spelling and meaning leaves it out", and it takes spellings to be the same
  "however their accents are stored".
- What it did: it added the word again, and the book has "má₁ hand" and "má₂ hand". So a list that's
  pasted again from such a source doubles every word that has an á.

### For the owner to decide

Each of these was seen, and may be meant.

- **A first alphabet also agrees to whatever else is on trial.** Start your own, cancel the alphabet's
  form, add -re, ka and re, and try "Affixes: by their letters". Press "It's a letter" for k, and the
  choice about affixes is agreed too.
- **The book doesn't say which of two overlapping letters wins.** With ts and sh, as in the sample,
  tsha is filed under ts, and its letters aren't shown. Yet if the book has `pat|sa`, it tells the
  reader that "where such characters are separate letters, the word's letters follow it".
- **A choice that's offered under "As agreed" is added to the trial,** where it may change nothing. In
  the sample, compare máru and marú, try "Tone marks: make new letters", and press "As agreed". It
  offers "Read marks: from the end", but after pressing that, marú is still first both ways.
- **A comma or a non-breaking space in a word is flagged, and can't be declared.** Its flag has no
  button, and the alphabet's form takes either for a gap between letters.
