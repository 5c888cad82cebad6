import icons { Icon }
import extra/sortable { Sortable }

import ../rules/convention { Convention }
import ../rules/declaring { declaration_of }
import ../state/work
import ./undeclared { Undeclared }

fn move_letter(move: sortable.Move<Text>) {
  var letters = copy work.dictionary.trial.letters
  move.apply(edit letters, letter => letter)
  work.try_convention(Convention { ..work.dictionary.trial, letters })
}

pub view Letters(on.revise) {
  live letters = work.dictionary.trial.letters
  live declared = declaration_of(work.dictionary.trial)

  <section class="panel" aria-label="Alphabet" tabindex="-1">
    <div class="row">
      <h2>"Alphabet"</h2>
      <small class="muted letter-count">
        {@letters.size.with_noun("letter", "letters")}
        if @letters.size > 1 { ". Drag one to try it elsewhere." }
      </small>
      <button class="small end" on.click={on.revise()}>
        <Icon name={icons.pencil}/>"Edit letters and marks"
      </button>
    </div>
    if @letters.is_empty() {
      <p class="muted">"There are no letters yet, so every character will be flagged."</p>
    } else {
      <Sortable
        class="letters"
        items={@letters}
        id={letter => letter}
        name={letter => letter}
        label="Letters"
        flow={:across}
        on.move={move_letter(value)}
      >
        view row(letter) { <span class="word letter">{letter}</span> }
      </Sortable>
    }
    <dl class="signs">
      <Signs title="Tone marks" signs={@declared.tone}/>
      <Signs title="Nasal marks" signs={@declared.nasal}/>
      <Signs title="Glottal stop" signs={@declared.glottal}/>
    </dl>
    <Undeclared/>
  </section>
}

view Signs(title: Str, signs: Str) {
  <div>
    <dt class="muted">{title}</dt>
    <dd class="word">
      if signs.is_empty() { "none" } else { {signs} }
    </dd>
  </div>
}
