# Why This Word Comes First

This page helps a dictionary committee to settle its own alphabetical order. You enter your alphabet
and your words, and the page sorts them. It can show you, one step at a time, why any word comes
before another. You can then try another way of ordering, see which words move, and print the
dictionary once you agree.

The page has no server, and your work stays in your browser. It opens on an invented sample, which is
no community's language.

## Running it

The page is written in Stet. Run the first of these commands in this folder, and open the address that
it prints. The second writes the site to site/dist, ready to be put on a host.

    stet run --watch
    stet release

## Using it

1. **Enter your alphabet.** Press "Start your own", and type the letters in order, such as
   `a ch e ɨ n ñ ng`. The same form takes the tone marks, the nasal marks and the signs for the glottal
   stop.
2. **Add your words.** Type one on each line, as in `ngawa = canoe`, or paste them from a spreadsheet.
3. **Compare two words.** Choose them, or follow any link in the list. Play the steps, or use ← and →.
4. **Try another order.** The choices that would change the pair's outcome are offered under the steps,
   and you can drag a letter to another place. Each word that moves links to one that it changed sides
   with, and you can step that pair both as agreed and on trial. Then agree to the trial, or go back.
5. **Take the result away.** "Dictionary" shows the finished book, which you can give a title and print.
   "Download" saves the list as it's now sorted, or all the work to open on another computer.

### An example

Press "Start your own" and then "Start empty". Type these letters, leave the marks as they are, and
press "Use this alphabet".

    a i k m t ts u

Press "Add words", type these lines, and press "Add to the list".

    tsama = leaf
    tuka = bird
    maku = river
    máka = fish
    maka = hand

The list is now **maka, máka, maku, tuka, tsama**. The word tuka comes before tsama, because ts is one
letter and comes after t. The word máka comes before maku, because tone only counts when all the letters
tie.

Under "How things count", find "Tone marks" and press "make new letters". The page says "2 words move",
and the list is **maka, maku, máka, tuka, tsama**. Follow the link "now after maku" beside máka, and the
page gives the reason:

> ‹a› (letter 1) comes before ‹á› (letter 1 + acute), since these marks make a letter of their own.

Press "Agree to this" to keep the new order, or "Go back to what was agreed" to return to the old one.

## What is proved, and what is only tested

What is proved holds for every input. What is only tested has been tried on many. To check both, run
`stet prove --thorough` and `stet test --thorough --scripts`. The files named here are in site/src.

A word is split into *pieces*, each of which is a letter, a glottal stop, a space, a hyphen or an
undeclared character. A *break* keeps two characters from being read as one letter. Two words are then
compared in *passes*: one for letters, and then one for each thing that breaks ties.

These are only tested, and all of the rules rest on them:
- Telling a character's base, marks and case from its text.
- All that's drawn, said or printed, and that the list, the stepper and the book get the same work.
- The buttons, forms, undo, saving and files.
- That the page always gets to an answer, and doesn't hang or stop with an error.

**Splitting takes the longest declared letter, unless a break is marked** (rules/splitting.stet).
- Proved: of the letters that are written at a place, the longest that crosses no break is taken.
  A letter is still found if it has accents, or is written with another sign for the glottal stop.
- Only tested: telling apart two letters that stack the same marks in different orders.

**The pieces rejoin into exactly the original spelling** (rules/splitting.stet, rules/notation.stet).
- Proved: they do, byte for byte. A typed word loses only the blanks at its ends, and one bar for
  each break.
- Only tested: that a break lands where its bar was.

**Marks and capitals only count when the letters tie** (rules/weighing.stet, rules/precedence.stet).
Here an accent is a declared tone or nasal mark that the alphabet doesn't write as part of the letter.
- Proved: the passes are those that the committee chose, in its order, and each reads the word from
  the chosen end. A pass is only reached if all before it tied.
- Proved: the pass for letters sees no capital, and no accent unless its kind makes new letters. So an
  accent that only breaks ties never outweighs a later letter, even on an undeclared character.
- Proved: letters go in the alphabet's order, with spaces before them and undeclared characters after.
  A glottal stop that's the first or last letter, a single accent, and a capital that begins a letter
  each go where the committee chose.
- Proved: the pass for capitals skips only the signs that are ignored or passed over.
- Only tested: the order of stacked marks, of marks inside a long letter, of two marks that both make
  letters, and of glottal stops that break ties.

**What's passed over only decides between words that tie in every other way** (rules/weighing.stet,
rules/precedence.stet).
- Proved: by their letters, affixes have the last pass, just after capitals. Every pass before it
  weighs a word as it would without the spaces and hyphens around its letters.
- Proved: in that last pass, words whose letters tie go as ma, ma-, -ma, -ma-, whatever else is chosen.
- Proved: only the spaces and hyphens at a word's ends are passed over, and only if it has something
  else too. As written, nothing is passed over, and there's no such pass.
- Only tested: that older work opens as written.

**The list agrees with the stepped comparison** (rules/listing.stet, story/agreement.stet).
- Proved: every entry is listed once. Stepping any two of them on trial gives the list's order, and
  stepping them as agreed gives the order of their former places. Those that tie stay in the order
  of entry.
- Proved: if you type a word to compare just as the list has it, bars included, it's stepped with
  those breaks.
- Only tested: finding the entry for any other typed word.

**Every entry that moved links to its explanation** (story/agreement.stet).
- Proved: an entry counts as moved if, and only if, the trial makes it change sides with another. The
  pair that its link names is stepped one way as agreed, and the other way on trial.

**Undeclared characters are flagged and never dropped** (rules/splitting.stet, story/flags.stet).
- Proved: a base or a mark that wasn't declared makes its piece undeclared, and no pass skips such a
  piece. The word counts as flagged, and there's a flag for the piece.
- Only tested: that the flag names the right character, what its buttons declare, and its count of words.

**The book agrees with the stepper, as agreed** (rules/book.stet, story/agreement.stet).
- Proved: it has every entry once, and stepping any two of them as agreed gives its order. Nothing
  that's on trial changes its entries, their groups or its examples.
- Proved: two words are grouped under one heading if, and only if, they begin alike in the pass for
  letters. No group is empty.
- Proved: entries with the same spelling are numbered from 1 in the book's order, and no others are.
- Proved: an example's entries are neighbours, and the pass that it's given for puts the first one first.
- Only tested: that each heading is written rightly and no two read alike; that a pass has an example
  if it can, and that it's the first; which words show their letters; and that "How to find a word" is
  true. The breaks between printed sheets have no test, and were only looked at in Chromium's PDF.

**Adding and editing lose no work** (rules/adding.stet, rules/correcting.stet, rules/archive.stet).
- Proved: once a list has been read as words and meanings, each of them is in the dictionary, with
  any breaks that it marks, though its accents may be stored the other way. The entries that were there
  before are unchanged.
- Proved: what's added is just as it was typed, and is never a repeat, however its accents are stored.
- Proved: an edit changes no other entry, and one that's refused changes nothing. It's only refused if
  the entry is gone, or has an agreed break and more than its accents and capitals have changed.
- Proved: once a file or the browser's copy has been read, opening it changes no word, meaning,
  break, choice or title.
- Only tested: reading a typed or pasted list as words and meanings; that a form only replaces what it
  showed; and that saved or downloaded work is read back whole.

**Correcting a spelling never agrees to a change of breaks** (rules/correcting.stet).
- Proved: an edit never makes more agreed breaks, and leaves them alone if it only changes accents,
  capitals, bars or the meaning.
- Proved: whatever bars are typed or on trial, each agreed break ends up at a place that was found for
  it from the two spellings alone, unless it was found to be cut off. There are no others.
- Only tested: finding those places, and that only the break's own bar chooses among several.

The proofs about the list, the book and their links need each entry to have its own id, in the order
of entry. That's proved of new, opened and saved work, the sample, and each change in
rules/dictionary.stet, rules/adding.stet and rules/correcting.stet. That the page changes entries in no
other way is only tested.

The tests compare splitting and order with plain models that share no code with the page
(rules/plain_splitting.tests, rules/plain_order.tests), and try the order under all 1,152 combinations
of choices.

## The rules in detail

### Letters and breaks

- The scissors on a long letter mark a break, and so does a bar when you type, as in `pat|sa`.
- Of two letters with as many characters, the one with more marks of its own is taken, then the one
  whose marks are stacked as they're written, and then the earlier.
- A mark that's written in the alphabet belongs to its letter, so a declared ñ is never a nasal n,
  even under an undeclared accent. A mark inside a long letter, as in õi, only belongs to that letter,
  so any other õ is a nasal o, whether or not o is declared.
- Marks that are read from the end are read that way inside a long letter too, so áa comes before aá.
  Marks that make new letters are always read from the start.

### Glottal stops, spaces and hyphens

- A glottal stop that's typed into the alphabet is a letter at that place, whatever else is chosen.
  In the pass for glottal stops, it and a letter such as k' are shown as "counted as a letter".
- A capital glottal sign, such as Ꞌ, counts as a capital unless the glottal stop is ignored.
- Spaces and hyphens needn't be declared. They come before every letter, or are ignored.
- A hyphen that's declared as a letter or a glottal stop is one. It's never passed over, and in the book
  it has the heading "-" to itself, while a space that counts has "Space".
- An accent on a glottal sign, a space or a hyphen makes it undeclared as a whole. The pass for glottal
  stops shows such a glottal sign as "undeclared".

### Undeclared characters

- An undeclared character sorts after every letter. A letter with an undeclared mark is flagged whole,
  and sorts there too.
- A declared tone or nasal mark counts on an undeclared character just as it does on a letter. What
  remains of the character goes by its Unicode numbers, marks included.
- Flags are gathered by what remains, so o, ò and ó have one flag, and its button declares o alone.
  To make ó a letter, type it into the alphabet.
- The first eight flags are shown. The word list highlights every undeclared character, accents and all.

### Prefixes and suffixes

"Affixes" is "as written" in the sample, in new work and in older work. These rules are for "by their
letters".

- A word is filed from its first letter to its last, so -re stands beside re. The spaces and hyphens
  before and after those are passed over, and the ones between them count as chosen. A word that has
  only spaces and hyphens has nothing passed over.
- A glottal stop is taken for a letter here, and then counts as chosen. An undeclared character is taken
  for a letter too, since no pass may skip one. So if f and = aren't declared, fa, -fa and -f are under
  f, and =ka is under =.
- What's passed over is the last thing that breaks ties, after capitals, even if spaces and hyphens are
  ignored. The order is ma, ma-, -ma, -ma-. It doesn't matter how much there is, so --ma ties with -ma.
- The stepper shows what's passed over as "skipped" until the pass for affixes. There the outermost
  sign at each end stands for all that's passed over at that end.

### Trials

- A break belongs to one entry, and is on trial until it's agreed, like any other change. The breaks in
  a new word, and a first alphabet, are agreed at once.
- No choices are offered while a pair is shown "As agreed".

### Adding words

- Adding a word again with the same spelling and meaning leaves it out, and the page says so. It doesn't
  matter how the accents of either are stored, and the first entry stays as it was typed. But it's
  another entry if it marks other breaks, or if one list has it both with and without a break. Entries
  that are already there are never merged.
- A line with a meaning but no word stays in the form.
- A spreadsheet's meaning that has several lines is put on one, even if it begins with a line break. A
  ditto mark that's a whole meaning stays as it is.
- A quote that ends a line can be a ditto mark, or open a meaning that begins with a line break. It
  opens one if a later line closes it before any tab, other than by ending in ` = "`. But it's a ditto
  mark if no line has more tabs than its row, and the next line has a tab or begins a word's cell of
  several lines.
- A word's cell of several lines may be one word or two, so its row stays in the form as it was pasted,
  and the other rows are added. Such a cell begins a line with a double quote, has no tab or " = " in
  it, and closes its quote on a later line, just before a tab. A doubled quote inside it doesn't close
  it. Any other quote in a word is part of its spelling.

### Correcting a spelling

A correction is saved at once, but never agrees to a change of breaks or settles one that's on trial.
The bars that you type are on trial, and each agreed break is carried over by comparing the old spelling
with the new, apart from accents and capitals.

- The break goes where the least has changed on its two sides, or where one whole side is as it was. So
  `tsat|sa` becomes `kutsat|sa`, and `an|gatsa` becomes `an|katsa`.
- If both sides have changed, and its two characters stand together just once in each spelling, it
  stays between them.
- It's cut off along with its end of the word, as when `pat|sa` becomes `pa`.
- The spellings may allow several places, as from `t|sa` to tsatsa. They may leave it open whether it
  was cut off, as from `tsat|sa` to tsa, or have neither of the break's characters left. Then its own
  bar decides, if that's at such a place and the word has as many bars as the form showed. Otherwise
  nothing is saved, and the form says what to do first.

### The book

The book has every entry once, in the order that stepping them as agreed gives. A trial changes nothing
that's printed, and a notice on the screen says that it's left out.

- The title is "Dictionary" while it's blank. It's kept with the work, and is never on trial. It's saved
  at each key, and all that's typed on one visit to its field is undone together.
- A word's heading is the first thing that the pass for letters weighs in it, or "Signs only" if that
  pass weighs nothing. No heading comes twice. So an undeclared mark on nothing, or on a space, is
  headed as in "◌̂ alone", since another word may begin with the ◌ itself.
- Entries with the same spelling are numbered in the book's order, however their accents are stored.
  Two ways of writing the glottal stop are two spellings, so 'a and ’a aren't numbered.
- If a break changes how a word splits, its letters follow it, as in patsa (p·a·t·s·a).
- "How to find a word" says only what's true of this book. It names undeclared characters as their
  headings would, in the order that they sort. It shows each mark on a vowel of the alphabet that makes
  no other letter, or else on ◌.
- Each pass that breaks ties has the first two neighbours whom it decides as its example there. On the
  screen, an example opens the stepper.
- On the screen the book is one column, so that it can be scrolled through from a heading. On paper
  there's only the book, black on white, with the entries in two columns.
- "Start your own" closes the book, and so does a reload.

### Forms and saved work

- A typed alphabet and an opened file are checked each time, and refused if they're wrong. The browser's
  copy is taken whenever it can be read at all, since it may be the only one.
- If another tab changes a word while its form is open, the form says so and changes nothing. The
  alphabet's form says so too, and replaces the other tab's at a second press.
- The page asks before Escape or a reload loses what's typed in a form, or work that couldn't be saved.
  Cancel doesn't ask.

### Words on the screen

In a sentence or a link, a word goes whole to the next line, so it isn't parted at a hyphen. It only
wraps if no line can hold it.

## Limits

- An undeclared accent sends its letter after every declared letter, so pêru follows puma. The page
  doesn't guess whether ê is a letter or a tone.
- Tone and nasal marks have to be accents on a letter. Tone that's written as numbers can only be
  declared as letters, so it counts before the letters after it.
- A comma or a no-break space can't be declared. It's flagged, and its flag has no button.
- A first alphabet also agrees to any choice that's on trial.
- The book doesn't say which of two overlapping letters wins. With ts and sh, tsha is filed under ts,
  and its letters aren't shown.
- If a correction changes both sides of a break, and its two characters now stand together only
  somewhere else, the agreed break follows them. From `an|gatsa` to `kuan|katsanga`, the agreed break
  becomes `kuankatsan|ga`, and the bar that was typed is on trial.
- If a word's cell of several lines is pasted with no column after it, or has a tab or " = " in it, its
  lines are read as rows, quotes and all. And two typed lines that happen to look like such a cell are
  held back as one.
- A meaning that's a line break and one line is misread as a ditto mark if a third column follows it,
  and no line of the list has all three.
- No second copy is kept of work that "Open" or "Start your own" replaces. Only Undo brings it back,
  and that ends at a reload, after 100 changes, or at a change in another tab.
- The page is in English. Stet's pages are experimental, and this one has only been tried in Chromium.
- With 5,000 words, each change took about 0.7 seconds on the machine that the page was built on.
  Opening their book takes about as long, and making its 63 sheets some 6 seconds.

## The code

In site/src, rules/ reads, splits, weighs and sorts the words, and makes the book. story/ turns a
comparison into frames and sentences, and words the book's headings and guide. Neither has vars or
views. state/ has the vars, and views/ draws them. The tests share their helpers through
fixtures.tests, which makes dictionaries, and looking.tests, which works the page.

The page uses Stet's look, data_table, sortable, undo, combobox, dialog, menus, toasts, tooltips,
shortcuts, uploads and icons. These parts might have fitted, and were left:

- **tabs,** since the passes are places on one timeline, and the arrow keys move by a step. The
  book is opened by a button, and its row of headings jumps within one text.
- **data_table** for the book, since its entries are running text that flows into columns.
- **MultiSelect,** since an alphabet is an ordered list that's easiest to type and correct as text.
- **diff_view,** since it shows a move as a change of text, with no place for a link to its reason.
- **panes,** since the page scrolls as a whole, and is one column on a phone.
