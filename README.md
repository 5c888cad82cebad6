# Why This Word Comes First

A page for a dictionary committee that is settling its own alphabetical order. It splits two words
into the committee's letters, and steps through letters, marks and capitals to the moment that
decides. Try another convention there, and the whole word list is sorted again.

It has no server, and the work stays in the browser. It opens on an invented sample, which is no
community's language. It's written in Stet, whose pages are experimental, and has only been tried in
Chromium.

    stet run --watch    # serves it, and prints the address
    stet release        # writes the site to site/dist

## Using it

1. **Start your own.** Type the letters in order, such as `a ch e ɨ n ñ ng`, then the tone marks,
   the nasal marks and the signs for the glottal stop.
2. **Add words,** one on each line, as `ngawa = canoe` or pasted from a spreadsheet.
3. **Compare** two words, or follow any link in the list. Play the steps, or use ← and →. The
   scissors on a long letter mark a break, and so does a bar when you type: `pat|sa`.
4. **Try something.** The choices that would change the pair's outcome are offered under the steps,
   and letters can be dragged. Each word that moves links to one that it changed sides with, and
   you can step that pair both as agreed and on trial. Then agree to the trial, or go back.
5. **Download** the list as it's now sorted, or all the work to open on another computer.

## The rules that it keeps

The proofs are in site/src/rules, and hold for every call that returns.

| Rule | Proved | Only tested |
|-|-|-|
| Splitting takes the longest declared letter, unless a break is marked. | No piece crosses a break, and no longer letter fits where a piece begins. | Telling that a letter fits, under its capitals and accents. |
| The pieces rejoin into exactly the original spelling. | They do, byte for byte. | Reading typed text, which trims spaces at the ends and turns bars into breaks. |
| Marks and capitals only count when the letters tie. | Letters are the first pass and capitals the last, and a pass is only reached if all before it tied. A letter's first weight is only its rank, unless the committee says that marks make new letters. | Gathering the weights of a pass, and which order each choice gives to marks, glottal stops, spaces and capitals. |
| The list agrees with the stepped comparison. | Every entry is listed once, and stepping any two puts them in the list's order. Those that tie stay in the order of entry. | That the list and the stepper are handed the same words and convention. |
| Undeclared characters are flagged and never dropped. | No letter takes in an undeclared base or mark. A piece that isn't a letter, a glottal sign, a space or a hyphen is classed as undeclared, and no pass skips one. | That the flags are drawn and counted. |
| Every entry that moved links to its explanation. | Given the former places, each entry that changed sides with any other names one such entry, and no other entry does. | Working out the former places, and the links themselves. |

Everything that's drawn or said, and the forms, undo, saving and files, are only tested. To check it
all, run `stet prove --thorough` and `stet test --thorough --scripts`.

## Where the brief was silent

- An undeclared character sorts after every letter. A letter with an undeclared mark is flagged whole.
- A mark that's written in the alphabet belongs to its letter, so a declared ñ is never a nasal n.
- A glottal stop that's typed into the alphabet is a letter at that place, whatever else is chosen.
- Spaces and hyphens needn't be declared. They come before every letter, or are ignored.
- A break belongs to one entry, and is on trial until it's agreed, like any other change.
- Adding a word again with the same spelling and meaning leaves it out, and the page says so.

Tone and nasal marks have to be accents on a letter. Tones that are written as separate numbers can
only be declared as letters. The page is in English. With 5,000 words, each change took about 0.7
seconds on the machine that it was built on.

## The code

In site/src, rules/ splits, weighs and sorts, and story/ turns a comparison into frames and
sentences. Neither has vars or views. state/ has the vars, and views/ draws them.

It uses Stet's look, data_table, sortable, undo, combobox, dialog, menus, toasts, tooltips,
shortcuts, uploads and icons. These parts might have fitted, and were left:

- **tabs,** since the passes are places on one timeline, and the arrow keys move by a step.
- **MultiSelect,** since an alphabet is an ordered list that's easiest to type and correct as text.
- **diff_view,** since it shows a move as a change of text, with no place for a link to its reason.
- **panes,** since the page scrolls as a whole, and is one column on a phone.
