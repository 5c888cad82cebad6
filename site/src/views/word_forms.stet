import unicode
import widgets/toasts

import ../rules/correcting { Outcome }
import ../rules/dictionary { Entry }
import ../rules/lines { Leftovers, Line, read_paste }
import ../rules/notation { parse_word, write_word }
import ../state/bench
import ../state/work
import ./form_dialog { FormDialog }

pub view AddWordsForm(on.close) {
  var typed = ""
  var leftovers = Leftovers {}

  fn submit() {
    paste = read_paste(@typed)
    added = work.add_words(paste.lines)
    repeats = paste.lines.size - added
    left_out = if repeats == 0 {
      ""
    } else {
      " Left out {repeats.with_noun("exact repeat", "exact repeats")}."
    }

    toasts.show("Added {added.with_noun("word", "words")}.{left_out}")
    if bench.current_walk is none { bench.suggest_pair() }

    @leftovers = paste.leftovers
    @typed = @leftovers.text
    if @typed.is_empty() { on.close() }
  }

  <FormDialog label="New words" is_changed={not @typed.is_blank()} on.close={on.close()}>
    <form on.submit={submit()}>
      <h2>"New words"</h2>
      <label>
        "One word on each line"
        <textarea
          id="new-words"
          class="word"
          rows="6"
          spellcheck="false"
          autocapitalize="off"
          placeholder="ngawa = canoe"
          value={edit @typed}
        ></textarea>
        <small>
          "Put a meaning after “ = ”, or paste two columns from a spreadsheet. A bar marks a break, so pat|sa has t and s, not ts."
        </small>
      </label>
      if @leftovers.has_wordless_line {
        <p class="alert" role="alert">
          "These lines have a meaning but no word, so they weren't added."
        </p>
      }
      if @leftovers.has_tall_word {
        <p class="alert" role="alert">
          "Where a word's cell has several lines, the row wasn't added, since it could be one word or several. Give each word one line, without the quotes."
        </p>
      }
      <footer>
        <button type="button" on.click={on.close()}>"Cancel"</button>
        <button class="primary" disabled={@typed.is_blank()}>"Add to the list"</button>
      </footer>
    </form>
  </FormDialog>
}

pub view EntryForm(entry: Entry, on.close) {
  var typed = write_word(entry.word(:trial))
  var meaning = entry.meaning
  var outcome: Outcome? = none
  live word = parse_word(@typed)
  live is_changed = @word != entry.word(:trial) or @meaning != entry.meaning

  fn submit() {
    line = Line { word: @word, meaning: unicode.trim(@meaning) }
    @outcome = work.rewrite(entry, line)
    if @outcome is some(:saved) { on.close() }
  }

  fn remove() {
    if work.remove(entry) { on.close() } else { @outcome = Outcome.missing }
  }

  <FormDialog label="Edit a word" is_changed={@is_changed} on.close={on.close()}>
    <form on.submit={submit()}>
      <h2>"Edit a word"</h2>
      <label>
        "Spelling"
        <input
          id="spelling"
          class="word"
          spellcheck="false"
          autocapitalize="off"
          value={edit @typed}
        />
        <small>"A bar marks a break, as in pat|sa."</small>
      </label>
      <label>"Meaning" <input value={edit @meaning}/></label>
      if @outcome is some(:missing) {
        <p class="alert danger" role="alert">
          "This word has been changed or removed in another tab, so nothing was done. Cancel to see the list as it is now."
        </p>
      }
      if @outcome is some(:unclear_break) {
        <p class="alert danger" role="alert">
          "This spelling doesn't show where the word's agreed break belongs, so nothing was saved. "
          if entry.trial_breaks == entry.agreed_breaks {
            "Keep each bar in its place for now, and change the bars afterwards. Or first remove the break, and agree to that."
          } else {
            "Its breaks are on trial, so first agree to that or go back to what was agreed."
          }
        </p>
      }
      <footer>
        <button type="button" class="danger remove" on.click={remove()}>"Remove"</button>
        <button type="button" on.click={on.close()}>"Cancel"</button>
        <button class="primary" disabled={@word.spelling.is_empty()}>"Save"</button>
      </footer>
    </form>
  </FormDialog>
}
