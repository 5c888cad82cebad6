// The committee's dictionary, which is kept in this browser.
import storage

import ../rules/convention { Convention }
import ../rules/dictionary { Dictionary }
import ../rules/listing { listing }
import ../rules/sample { sample }
import ../story/choices { Choice }

live saved = storage.slot("dictionary", sample(), area: :unsent)

pub live dictionary: Dictionary = @saved.value
pub live is_on_trial = @dictionary.is_on_trial()
pub live rows = listing(@dictionary)

// Every change goes through here.
fn change(make_change: fn(edit Dictionary)) {
  @saved.read_again()
  var changed = copy @dictionary
  make_change(edit changed)
  if changed == @dictionary { return }
  @saved.set(changed)
}

pub fn toggle_break(id: Int, at: Int) { change(it => it.toggle_break(id, at)) }

pub fn try_choice(choice: Choice) { change(it => it.trial = choice.applied_to(it.trial)) }

pub fn adopt() { change(it => it.adopt()) }

pub fn abandon() { change(it => it.abandon()) }

pub fn try_convention(convention: Convention) { change(it => it.propose(convention)) }
