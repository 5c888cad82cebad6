import ../rules/alphabet { Alphabet }
import ../state/bench
import ../state/work
import ../story/choices { Choice, Topic, turning_choices }
import ../story/walk { Walk }

pub view Conventions() {
  <section class="panel" aria-label="How things count">
    <h2>"How things count"</h2>
    <div class="topics">
      for topic in Topic.all {
        <span class="topic">{topic.title}</span>
        <div class="segmented" role="group" aria-label={topic.title}>
          for at, choice in topic.choices() key at { <ChoiceButton topic={topic} choice={choice}/> }
        </div>
      }
    </div>
    if Alphabet(work.dictionary.trial).has_glottal_letter() {
      <p class="alert">
        "The glottal stop is in your alphabet, so it counts as a letter at that place. Take it out to try the choices above."
      </p>
    }
    <small class="muted">
      "Marks that break ties only count when all the letters are the same. If they make new letters, ã is a letter that comes just after a."
    </small>
  </section>
}

view ChoiceButton(topic: Topic, choice: Choice) {
  live is_tried = choice.is_made_in(work.dictionary.trial)

  <button
    aria-label="{topic.title}: {choice.label()}"
    aria-pressed={@is_tried}
    on.click={work.try_choice(choice)}
  >
    {choice.label()}
    if not @is_tried and choice.is_made_in(work.dictionary.agreed) {
      <span class="badge">"agreed"</span>
    }
  </button>
}

// Offers just the choices that matter to the two words.
pub view TurningChoices(walk: Walk) {
  live turning = turning_choices(walk)

  <div class="row turning" tabindex="-1">
    <small class="muted">
      if @turning.is_empty() {
        "No single choice under “How things count” would change this."
      } else {
        "This would change with"
      }
    </small>
    for at, (topic, choice) in @turning key at {
      <button
        class="small"
        aria-label="Try {topic.title}: {choice.label()}"
        on.click={
          work.try_choice(choice)
          bench.go_to_decision()
        }
      >
        "{topic.title}: {choice.label()}"
      </button>
    }
  </div>
}
