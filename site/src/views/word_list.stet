import ../state/work
import ./word_table { WordTable }

pub view WordList() {
  <section class="panel" aria-label="Word list">
    <div class="row">
      <h2>"Word list"</h2>
      <small class="muted word-count">{work.rows.size.with_noun("word", "words")}</small>
    </div>
    <WordTable/>
  </section>
}
