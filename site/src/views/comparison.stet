import ../state/bench
import ../state/work
import ../story/narration { Phrase, narrate }
import ../story/walk { Side, Walk }
import ./conventions { TurningChoices }
import ./picker { Picker }
import ./stage { Stage }
import ./timeline { StepButtons, Timeline }
import ./trial { Versions }

pub view Comparison() {
  <section id="comparison" class="panel" aria-label="Two words compared" tabindex="-1">
    <h2>
      if bench.current_walk is some(walk) { <Question walk={walk}/> } else { "Compare two words" }
    </h2>
    <div class="pickers">
      for side in Side.all { <Picker side={side}/> }
    </div>
    if bench.current_walk is some(walk) and bench.frames.get(bench.position) is some(frame) {
      if work.is_on_trial { <Versions/> }
      <Timeline walk={walk}/>
      <Stage walk={walk} frame={frame}/>
      <p class="narration word" class.decided={bench.position == bench.last_position} role="status">
        <Sentence phrases={narrate(walk, frame)}/>
      </p>
      <StepButtons/>
      // A choice joins the trial, so it can promise nothing about the pair as it's agreed.
      if bench.version == :trial { <TurningChoices walk={walk}/> }
    } else {
      <p class="empty">"Type or choose a word on each side to see which comes first, and why."</p>
    }
  </section>
}

view Sentence(phrases: [Phrase]) {
  <span>
    for at, phrase in phrases key at {
      if at > 0 { " " }
      match phrase {
        :prose(text) => "{text}"
        :quote(text) => <span class="whole">{text}</span>
      }
    }
  </span>
}

view Question(walk: Walk) {
  (early, late) = if walk.order() == :second {
    (Side.second, Side.first)
  } else {
    (Side.first, Side.second)
  }

  is_tied = walk.order() == :tie

  "Why "
  <bdi class="whole is-{early.name}">{walk.word(early).spelling}</bdi>
  if is_tied { " ties with " } else { " comes before " }
  <bdi class="whole is-{late.name}">{walk.word(late).spelling}</bdi>
}
