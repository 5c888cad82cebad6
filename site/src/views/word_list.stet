import ../state/work
import ./trial { TrialNotice }
import ./word_table { WordTable }

pub view WordList() {
  <section class="panel" aria-label="Word list" tabindex="-1">
    <div class="row">
      <h2>"Word list"</h2>
      <small class="muted word-count">{work.rows.size.with_noun("word", "words")}</small>
    </div>
    if work.is_on_trial { <TrialNotice/> }
    <WordTable/>
  </section>
}
