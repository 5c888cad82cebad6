import icons { Icon }

import ../rules/dictionary { Entry }
import ../rules/sample { has_sample_words, sample }
import ../state/files
import ../state/work
import ./trial { TrialNotice }
import ./word_forms { AddWordsForm, EntryForm }
import ./word_table { WordTable }

pub view WordList() {
  var is_adding = false
  var editing: Entry? = none

  <section class="panel" aria-label="Word list" tabindex="-1">
    <div class="row">
      <h2>"Word list"</h2>
      <small class="muted word-count">{work.rows.size.with_noun("word", "words")}</small>
      if has_sample_words(work.dictionary) { <span class="badge">"invented sample"</span> }
      <button class="small end" on.click={@is_adding = true}>
        <Icon name={icons.plus}/>"Add words"
      </button>
    </div>
    if work.is_on_trial { <TrialNotice/> }
    if work.rows.is_empty() and work.dictionary.trial.letters.is_empty() {
      <button on.click={files.begin_with(sample())}>"Bring back the sample"</button>
    }
    <WordTable on.revise={@editing = value}/>
  </section>
  if @is_adding { <AddWordsForm on.close={@is_adding = false}/> }
  if @editing is some(entry) { <EntryForm entry={entry} on.close={@editing = none}/> }
}
