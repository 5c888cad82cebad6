# Reviews

## 2027-01-08, of e3d478c

Two bugs were found, both in how words get into the list. None was found in splitting or sorting.

**What was tried,** on the built page in Chromium. In the inputs, ⏎ is a new line and ⇥ is a tab.
- 100 random dictionaries of 150 words, with long letters, accents, capitals, glottal stops, affixes
  and breaks, and random choices both agreed and on trial. The list and the book always matched a
  separate model, and no heading came twice. 300 links were followed and stepped back, with no fault.
- Pasting from a spreadsheet, editing words, Undo, two tabs, full storage, a saved copy and a file
  that were cut short, and replacing the work and getting it back.
- 5,000 and 20,000 words, which came back unchanged from a download. A change took about 0.5 and
  2 seconds. Printing and a phone's screen weren't tried.

### Bugs

**1. A spreadsheet's meaning that begins with a line break is turned into words.**
- Input: with the alphabet `a e i k m r s u w y`, paste `ka⇥"⏎sea⏎wave"⏎ma⇥hand⏎` into "Add words".
  That's how a spreadsheet copies two rows, if the first meaning has an empty line and then sea and wave.
- Right answer: two words, ka meaning "sea wave" and ma meaning "hand". README.md says that "a
  spreadsheet's meaning that has several lines is put on one", and gives no exception.
- What it did: it said "Added 4 words." and closed the form. The meaning of ka is `"`, and `sea` and
  `wave"` are headwords in the book. The form gave no warning, and `sea` has only declared letters.
  Likewise `ka⇥"⏎fish"` gives ka meaning `"`, and the word `fish"`.

**2. Moving a break while correcting the spelling agrees to it, with no trial.**
- Input: with the alphabet `a g i k m n ng s t ts u`, add `an|gatsa = path`, `anu`, `angatu` and
  `angati`. Edit angatsa to `angat|sá`, and save.
- Right answer: the change of breaks is on trial, and the book keeps a·n·g·a·ts·á first until it's
  agreed. README.md says that a break "is on trial until it's agreed", and that "correcting the
  spelling doesn't settle that". Editing it to `angat|sa`, with no accent, does start a trial.
- What it did: nothing is on trial, and no word is shown as moved. The agreed break is gone, and the
  book at once has anu, angati, angatsá (a·ng·a·t·s·á), angatu. Only Undo brings the old break back.

### For the owner to decide

README.md names each of these gaps, and each was seen.

- **By their letters, only spaces and the plain hyphen are passed over.** The ticket says "whatever
  stands before the first or after the last". But `=ka`, `*ka`, `(ka)` and `…re` each get a heading
  of their own at the end of the book, and `ka=` and `ka?` come after kaya. So it is with `–re` and
  `‑re`, whose en dash and non-breaking hyphen look like the hyphen and may come from a word processor.
  They're flagged, but no choice files them under r. Should punctuation be passed over too?
- **"Start your own" and then a reload lose the old work for good,** unless it was downloaded. The
  page does say so first.
- **A word's cell of two lines, pasted with no column after it,** becomes two words: `"ka⏎kama"` gives
  `"ka` and `kama"`.
- **An undeclared accent, or tone that's written as a number, outweighs later letters:** pera, puma,
  pêru, and with 1 and 2 as letters, ma1, ma1ka, ma2.
