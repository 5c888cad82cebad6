// Names what is on trial.
import ../rules/dictionary { Dictionary }
import ./choices { Topic }

pub fn differences(dictionary: Dictionary) -> List<Text> {
  (agreed, trial) = (dictionary.agreed, dictionary.trial)
  var found = List<Text>()
  if trial.letters != agreed.letters { found.push("Changed alphabet") }
  if trial.nasal_marks != agreed.nasal_marks { found.push("Changed nasal marks") }
  if trial.tone_marks != agreed.tone_marks { found.push("Changed tone marks") }
  if trial.glottal_signs != agreed.glottal_signs { found.push("Changed glottal stop signs") }

  for topic in Topic.all {
    for choice in topic.choices() {
      if choice.is_made_in(trial) and not choice.is_made_in(agreed) {
        found.push("{topic.title}: {choice.label()}")
      }
    }
  }

  rebroken = dictionary.entries.count(entry => entry.trial_breaks != entry.agreed_breaks)
  if rebroken > 0 {
    found.push("Changed breaks in {rebroken.with_noun("word", "words")}")
  }

  found
}
