import unicode
import widgets/toasts

import ../rules/dictionary { Entry }
import ../rules/notation { Line, parse_lines, parse_word, wordless_lines, write_lines, write_word }
import ../state/bench
import ../state/work
import ./form_dialog { FormDialog }

pub view AddWordsForm(on.close) {
  var typed = ""
  var has_leftovers = false

  fn submit() {
    lines = parse_lines(@typed)
    added = work.add_words(lines)
    repeats = lines.size - added
    left_out = if repeats == 0 {
      ""
    } else {
      " Left out {repeats.with_noun("exact repeat", "exact repeats")}."
    }

    toasts.show("Added {added.with_noun("word", "words")}.{left_out}")
    if bench.current_walk is none { bench.suggest_pair() }

    @typed = write_lines(wordless_lines(@typed))
    @has_leftovers = not @typed.is_empty()
    if not @has_leftovers { on.close() }
  }

  <FormDialog label="New words" is_changed={not @typed.is_blank()} on.close={on.close()}>
    <form on.submit={submit()}>
      <h2>"New words"</h2>
      <label>
        "One word on each line"
        <textarea
          id="new-words"
          class="word"
          rows="6"
          spellcheck="false"
          autocapitalize="off"
          placeholder="ngawa = canoe"
          value={edit @typed}
        ></textarea>
        <small>
          "Put a meaning after “ = ”, or paste two columns from a spreadsheet. A bar marks a break, so pat|sa has t and s, not ts."
        </small>
      </label>
      if @has_leftovers {
        <p class="alert" role="alert">
          "These lines have a meaning but no word, so they weren't added."
        </p>
      }
      <footer>
        <button type="button" on.click={on.close()}>"Cancel"</button>
        <button class="primary" disabled={@typed.is_blank()}>"Add to the list"</button>
      </footer>
    </form>
  </FormDialog>
}

pub view EntryForm(entry: Entry, on.close) {
  var typed = write_word(entry.word(:trial))
  var meaning = entry.meaning
  var is_stale = false
  live word = parse_word(@typed)
  live is_changed = @word != entry.word(:trial) or @meaning != entry.meaning

  fn submit() {
    line = Line { word: @word, meaning: unicode.trim(@meaning) }
    if work.rewrite(entry, line) { on.close() } else { @is_stale = true }
  }

  fn remove() {
    if work.remove(entry) { on.close() } else { @is_stale = true }
  }

  <FormDialog label="Edit a word" is_changed={@is_changed} on.close={on.close()}>
    <form on.submit={submit()}>
      <h2>"Edit a word"</h2>
      <label>
        "Spelling"
        <input
          id="spelling"
          class="word"
          spellcheck="false"
          autocapitalize="off"
          value={edit @typed}
        />
        <small>"A bar marks a break, as in pat|sa."</small>
      </label>
      <label>"Meaning" <input value={edit @meaning}/></label>
      if @is_stale {
        <p class="alert danger" role="alert">
          "This word has been changed or removed in another tab, so nothing was done. Cancel to see the list as it is now."
        </p>
      }
      <footer>
        <button type="button" class="danger remove" on.click={remove()}>"Remove"</button>
        <button type="button" on.click={on.close()}>"Cancel"</button>
        <button class="primary" disabled={@word.spelling.is_empty()}>"Save"</button>
      </footer>
    </form>
  </FormDialog>
}
