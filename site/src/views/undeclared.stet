import icons { Icon }

import ../rules/alphabet { Alphabet }
import ../state/work
import ../story/flags { Flag, Remedy, flags }
import ../story/names { visible }

const most_shown = 8

pub view Undeclared() {
  live found = flags(work.rows, Alphabet(work.dictionary.trial))

  if @found.is_empty() { return }
  <div class="flags">
    <p>
      <Icon name={icons.flag}/> " "
      <strong>"Not declared."</strong>
      " These are kept, and sort after every letter until you say what they are."
    </p>
    <ul>
      for flag in @found[..min(@found.size, most_shown)] { <FlagLine flag={flag}/> }
    </ul>
    if @found.size > most_shown {
      <p class="muted">"…and {@found.size - most_shown} more, marked in the word list."</p>
    }
  </div>
}

view FlagLine(flag: Flag) {
  shown = visible(flag.character)

  <li class="row">
    <span class="character word">{shown}</span>
    <small class="muted uses">"in {flag.words.with_noun("word", "words")}"</small>
    for remedy in Remedy.all {
      declared = remedy.applied_to(flag.character, work.dictionary.trial) else continue
      <button
        class="small"
        aria-label="Declare {shown} as {remedy.label}"
        on.click={work.try_convention(declared)}
      >
        "It's {remedy.label}"
      </button>
    }
  </li>
}
