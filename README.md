# Why This Word Comes First

A page for a dictionary committee that is settling its own alphabetical order. It splits two words
into the committee's letters, and steps through letters, marks and capitals to the moment that
decides. Try another convention there, and the whole word list is sorted again.

It has no server, and the work stays in the browser. It opens on an invented sample, which is no
community's language. It's written in Stet, whose pages are experimental, and has only been tried in
Chromium.

    stet run --watch    # serves it, and prints the address
    stet release        # writes the site to site/dist

## Using it

1. **Start your own.** Type the letters in order, such as `a ch e ɨ n ñ ng`, then the tone marks,
   the nasal marks and the signs for the glottal stop.
2. **Add words,** one on each line, as `ngawa = canoe` or pasted from a spreadsheet.
3. **Compare** two words, or follow any link in the list. Play the steps, or use ← and →. The
   scissors on a long letter mark a break, and so does a bar when you type: `pat|sa`.
4. **Try something.** The choices that would change the pair's outcome are offered under the steps,
   and letters can be dragged. Each word that moves links to one that it changed sides with, and
   you can step that pair both as agreed and on trial. No choices are offered under "As agreed". Then
   agree to the trial, or go back.
5. **Download** the list as it's now sorted, or all the work to open on another computer.
6. **Dictionary** shows the finished book, as agreed. Give it a title there, and print it.

## Prefixes and suffixes

"Affixes" is "as written" in the sample, in new work and in older work. With "by their letters":

- **A word is filed from its first letter to its last,** so -re stands beside re. The spaces and
  hyphens before and after those are passed over, and the ones between them count as chosen.
- **A glottal stop is taken for a letter** here, and then counts as chosen. A word that has only spaces
  and hyphens has nothing passed over.
- **An undeclared character is taken for a letter too,** so it's never passed over. The ticket passes
  over "whatever" is outside the letters, but no pass may skip what's undeclared, and that rule was
  kept. So if f and = aren't declared, fa, -fa and -f are under f, and =ka is under =.
- **What's passed over is the last thing that breaks ties,** after capitals, even if spaces and hyphens
  are ignored: ma, ma-, -ma, -ma-. It doesn't matter how much there is, so --ma ties with -ma.
- **A hyphen that's declared** as a letter or a glottal stop is one, and isn't passed over.

## Correcting a spelling

A correction is saved at once, but never agrees to a change of breaks. The bars that you type are on
trial, and each agreed break is carried over by comparing the old spelling with the new, apart from
accents and capitals.

- **It goes where the least has changed** on its two sides, or where one whole side is as it was. So
  `tsat|sa` becomes `kutsat|sa`, and `an|gatsa` becomes `an|katsa`.
- **If both sides have changed,** and its two characters stand together just once in each spelling, it
  stays between them.
- **It's cut off** along with its end of the word, as when `pat|sa` becomes `pa`.
- **The limit:** the spellings may allow several places, as from `t|sa` to tsatsa. They may leave it
  open whether it was cut off, as from `tsat|sa` to tsa, or have neither of the break's characters left.
  Then its own bar decides, if that's at such a place and the word has as many bars as the form showed.
  Otherwise nothing is saved, and the form says what to do first.

## The book

It has every entry once, in the order that stepping them as agreed gives. A trial changes nothing
that's printed, and a notice on the screen says that it's left out.

- **The title** is "Dictionary" until one is typed. It's kept with the work, and is never on trial.
- **A word's heading** is the first thing that the pass for letters weighs in it, or "Signs only" if
  that pass weighs nothing. No heading comes twice.
- **Entries with the same spelling** are numbered in the book's order, however their accents are
  stored. If a break changes how a word splits, its letters follow it, as in patsa (p·a·t·s·a).
- **"How to find a word"** says only what's true of this book. Each pass that breaks ties has the
  first two neighbours whom it decides as its example, and on the screen that opens the stepper.
- **On paper** there's only the book, black on white, with the entries in two columns.

## The rules that it keeps

Each rule says what's proved for every input, and what's only tested. To check it all, run
`stet prove --thorough` and `stet test --thorough --scripts`. The files named here are in site/src.

A word is split into *pieces*, each of which is a letter, a glottal stop, a space, a hyphen or an
undeclared character. Two words are then compared in *passes*: one for letters, and then one for each
thing that breaks ties.

These are only tested, and all of the rules rest on them:
- Telling a character's base, marks and case from its text.
- All that's drawn, said or printed, and that the list, the stepper and the book get the same work.
- The buttons, forms, undo, saving and files.
- That the page always gets to an answer, and doesn't hang or stop with an error.

**Splitting takes the longest declared letter, unless a break is marked** (rules/splitting.stet).
- Proved: of the letters that are written at a place, the longest that crosses no break is taken.
  A letter is still found if it has accents, or is written with another sign for the glottal stop.
- Only tested: telling apart two letters that stack the same marks in different orders.

**The pieces rejoin into exactly the original spelling** (rules/splitting.stet, rules/notation.stet).
- Proved: they do, byte for byte. A typed word loses only the blanks at its ends, and one bar for
  each break.
- Only tested: that a break lands where its bar was.

**Marks and capitals only count when the letters tie** (rules/weighing.stet, rules/precedence.stet).
Here an accent is a declared tone or nasal mark that the alphabet doesn't write as part of the letter.
- Proved: the passes are those that the committee chose, in its order, and each reads the word from
  the chosen end. A pass is only reached if all before it tied.
- Proved: the pass for letters sees no capital, and no accent unless its kind makes new letters. So an
  accent that only breaks ties never outweighs a later letter, even on an undeclared character.
- Proved: letters go in the alphabet's order, with spaces before them and undeclared characters after.
  A glottal stop that's the first or last letter, a single accent, and a capital that begins a letter
  each go where the committee chose.
- Proved: the pass for capitals skips only the signs that are ignored or passed over.
- Only tested: the order of stacked marks, of marks inside a long letter, of two marks that both make
  letters, and of glottal stops that break ties.

**What's passed over only decides between words that tie in every other way** (rules/weighing.stet,
rules/precedence.stet).
- Proved: by their letters, affixes have the last pass, just after capitals. Every pass before it
  weighs a word as it would without the spaces and hyphens around its letters.
- Proved: in that last pass, words whose letters tie go as ma, ma-, -ma, -ma-, whatever else is chosen.
- Proved: only the spaces and hyphens at a word's ends are passed over, and only if it has something
  else too. As written, nothing is passed over, and there's no such pass.
- Only tested: that older work opens as written.

**The list agrees with the stepped comparison** (rules/listing.stet, story/agreement.stet).
- Proved: every entry is listed once. Stepping any two of them on trial gives the list's order, and
  stepping them as agreed gives the order of their former places. Those that tie stay in the order
  of entry.
- Proved: if you type a word to compare just as the list has it, bars included, it's stepped with
  those breaks.
- Only tested: finding the entry for any other typed word.

**Every entry that moved links to its explanation** (story/agreement.stet).
- Proved: an entry counts as moved if, and only if, the trial makes it change sides with another. The
  pair that its link names is stepped one way as agreed, and the other way on trial.

**Undeclared characters are flagged and never dropped** (rules/splitting.stet, story/flags.stet).
- Proved: a base or a mark that wasn't declared makes its piece undeclared, and no pass skips such a
  piece. The word counts as flagged, and there's a flag for the piece.
- Only tested: that the flag names the right character, what its buttons declare, and its count of
  words. The first eight flags are shown, and the others are only marked in the word list.

**The book agrees with the stepper, as agreed** (rules/book.stet, story/agreement.stet).
- Proved: it has every entry once, and stepping any two of them as agreed gives its order. Nothing
  that's on trial changes its entries, their groups or its examples.
- Proved: two words are grouped under one heading if, and only if, they begin alike in the pass for
  letters. No group is empty.
- Proved: entries with the same spelling are numbered from 1 in the book's order, and no others are.
- Proved: an example's entries are neighbours, and the pass that it's given for puts the first one first.
- Only tested: that each heading is written rightly and no two read alike; that a pass has an example
  if it can, and that it's the first; which words show their letters; and that "How to find a word" is
  true. The breaks between printed sheets have no test, and were only looked at in Chromium's PDF.

**Adding and editing lose no work** (rules/dictionary.stet, rules/archive.stet).
- Proved: once a list has been read as words and meanings, each of them is in the dictionary, with
  any breaks that it marks, though its accents may be stored the other way. The entries that were there
  before are unchanged.
- Proved: what's added is just as it was typed, and is never a repeat, however its accents are stored.
- Proved: an edit changes no other entry, and one that's refused changes nothing. It's only refused if
  the word has an agreed break, and more than its accents and capitals have changed.
- Proved: once a file or the browser's copy has been read, opening it changes no word, meaning,
  break, choice or title.
- Only tested: reading a typed or pasted list as words and meanings; that a form only replaces what it
  showed; and that saved or downloaded work is read back whole.

**Correcting a spelling never agrees to a change of breaks** (rules/dictionary.stet,
rules/correcting.stet).
- Proved: an edit never makes more agreed breaks, and leaves them alone if it only changes accents,
  capitals, bars or the meaning.
- Proved: whatever bars are typed or on trial, each agreed break ends up at a place that was found for
  it from the two spellings alone, unless it was found to be cut off. There are no others.
- Only tested: finding those places, and that only the break's own bar chooses among several.

The proofs about the list, the book and their links need each entry to have its own id, in the order
of entry. That's proved of new, opened and saved work, the sample, and each change in
rules/dictionary.stet. That the page changes entries in no other way is only tested.

A typed alphabet and an opened file are checked each time, and refused if they're wrong. The browser's
copy is taken whenever it can be read at all, since it may be the only one.

The tests compare splitting and order with plain models that share no code with the page
(rules/plain_splitting.tests, rules/plain_order.tests), and try the order under all 1,152 combinations
of choices.

## Where the brief was silent

- An undeclared character sorts after every letter. A letter with an undeclared mark is flagged whole.
- A declared tone or nasal mark counts on an undeclared character just as it does on a letter. What
  remains of the character goes by its Unicode numbers, marks included. But an accent on a glottal
  sign, a space or a hyphen makes it undeclared as a whole.
- Flags are gathered by what remains, so o, ò and ó have one flag, and its button declares o alone.
  The word list highlights the whole character. To make ó a letter, type it into the alphabet.
- Of two letters with as many characters, the one with more marks of its own is taken, then the one
  whose marks are stacked as they're written, and then the earlier.
- Marks that are read from the end are read that way inside a long letter too, so áa comes before aá.
  Marks that make new letters are always read from the start.
- A mark that's written in the alphabet belongs to its letter, so a declared ñ is never a nasal n,
  even under an undeclared accent. A mark inside a long letter, as in õi, only belongs to that letter,
  so any other õ is a nasal o, whether or not o is declared.
- A glottal stop that's typed into the alphabet is a letter at that place, whatever else is chosen.
  In the pass for glottal stops, it and a letter such as k' are shown as "counted as a letter", and
  a glottal sign that an accent makes undeclared is shown as "undeclared".
- A capital glottal sign, such as Ꞌ, counts as a capital unless the glottal stop is ignored.
- Spaces and hyphens needn't be declared. They come before every letter, or are ignored.
- The stepper shows what's passed over as "skipped" until the pass for affixes. There the outermost
  sign at each end stands for all that's passed over at that end.
- A break belongs to one entry, and is on trial until it's agreed, like any other change. Correcting
  the spelling doesn't settle that. The breaks in a new word, and a first alphabet, are agreed at once.
- Adding a word again with the same spelling and meaning leaves it out, and the page says so. It doesn't
  matter how the accents of either are stored, and the first entry stays as it was typed. But it's
  another entry if it marks other breaks, or if one list has it both with and without a break. Entries
  that are already there are never merged.
- A line with a meaning but no word stays in the form. A spreadsheet's meaning that has several lines
  is put on one, even if it begins with a line break. A ditto mark that's a whole meaning stays as it is.
- A spreadsheet's word cell that has several lines may be one word or two, so its row stays in the
  form as it was pasted, and the other rows are added. Such a cell begins a line with a double quote,
  has no tab or " = " in it, and closes its quote on a later line, just before a tab. A doubled quote
  inside it doesn't close it. Any other quote in a word is part of its spelling.
- If another tab changes a word while its form is open, the form says so and changes nothing. The
  alphabet's form says so too, and replaces the other tab's at a second press.
- The page asks before Escape or a reload loses what's typed in a form, or work that couldn't be saved.
  Cancel doesn't ask.
- In a sentence or a link, a word goes whole to the next line, so it isn't parted at a hyphen. It only
  wraps if no line can hold it.
- The title is saved at each key, and all that's typed on one visit to its field is undone together.
  A blank one is "Dictionary". "Start your own" closes the book, and so does a reload.
- The book is one column on the screen, so that it can be scrolled through from a heading.
- If the hyphen is declared as a letter or a glottal stop, it has the heading "-" to itself, and a
  space that counts has "Space". An undeclared mark on nothing, or on a space, is headed as in
  "◌̂ alone", since another word may begin with the ◌ itself. Either way, no heading comes twice.
- "How to find a word" names undeclared characters as their headings would, in the order that they
  sort. It shows each mark on a vowel of the alphabet that makes no other letter, or else on ◌.
- Two ways of writing the glottal stop are two spellings, so 'a and ’a aren't numbered.

## Limits

- An undeclared accent sends its letter after every declared letter, so pêru follows puma. The page
  doesn't guess whether ê is a letter or a tone.
- Tone and nasal marks have to be accents on a letter. Tone that's written as numbers can only be
  declared as letters, so it counts before the letters after it.
- No second copy is kept of work that "Open" or "Start your own" replaces. Only Undo brings it back,
  and that ends at a reload, after 100 changes, or at a change in another tab.
- A word's cell of several lines is only known by the rule above. If it's pasted with no column after
  it, or has a tab or " = " in it, its lines are read as rows, quotes and all. And two typed lines that
  happen to meet the rule are held back as one cell.
- A quote that ends a line can be a ditto mark, or open a meaning that begins with a line break. It
  opens one if a later line closes it before any tab, other than by ending in ` = "`. But it's a ditto
  mark if no line has more tabs than its row, and the next line has a tab or begins a word's cell of
  several lines. So a meaning that's a line break and one line is misread if a third column follows
  it, and no line of the list has all three.
- The book doesn't say which of two overlapping letters wins. With ts and sh, tsha is filed under ts,
  and its letters aren't shown.
- A first alphabet also agrees to any choice that's on trial.
- A comma or a no-break space can't be declared. It's flagged, and its flag has no button.
- If a correction changes both sides of a break, and its two characters now stand together only
  somewhere else, the agreed break follows them, as from `an|gatsa` to `kuan|katsanga`.
- The page is in English. With 5,000 words, each change took about 0.7 seconds on the machine that it
  was built on. Opening their book takes about as long, and making its 63 sheets some 6 seconds.

## The code

In site/src, rules/ splits, weighs, sorts and makes the book, and story/ turns a comparison into
frames and sentences, and words the book's headings and guide. Neither has vars or views. state/ has
the vars, and views/ draws them.

It uses Stet's look, data_table, sortable, undo, combobox, dialog, menus, toasts, tooltips,
shortcuts, uploads and icons. These parts might have fitted, and were left:

- **tabs,** since the passes are places on one timeline, and the arrow keys move by a step. The
  book is opened by a button, and its row of headings jumps within one text.
- **data_table** for the book, since its entries are running text that flows into columns.
- **MultiSelect,** since an alphabet is an ordered list that's easiest to type and correct as text.
- **diff_view,** since it shows a move as a change of text, with no place for a link to its reason.
- **panes,** since the page scrolls as a whole, and is one column on a phone.
