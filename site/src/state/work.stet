// The committee's dictionary, which is kept in this browser.
import router
import storage
import extra/undo

import ../rules/adding { add_lines }
import ../rules/archive { read_saved }
import ../rules/convention { Convention }
import ../rules/correcting { Outcome }
import ../rules/declaring { Declaration, declaration_of }
import ../rules/dictionary { Dictionary, Entry }
import ../rules/lines { Line }
import ../rules/listing { listing }
import ../rules/sample { sample }
import ../story/choices { Choice }

pub var history = undo.History<Dictionary>.new(max_steps: 100)

// Whether more typing may still join the latest step of the history.
var is_step_open = false

// Once another tab has made a change, undoing this tab's would erase it.
live saved = storage.slot(
  "dictionary",
  sample(),
  from_text: read_saved,
  area: :unsent,
  on.outside_change: @history.clear(),
)

pub live dictionary: Dictionary = @saved.value
pub live is_unreadable = @saved.is_unreadable
pub live is_on_trial = @dictionary.is_on_trial()

// What's sorted follows this, so that no word is sorted again as the title is typed.
pub live untitled = Dictionary { ..@dictionary, title: "" }
pub live rows = listing(@untitled)

// Each of a Dictionary's own changes is proved to keep this, but a handler could go around them.
tested claim @dictionary.is_numbered()

task guard_unsaved_work {
  run while @saved.has_failed

  await router.ask_before_leaving("Your work couldn't be saved. Leave without downloading it?")
}

// Every change is made by this, to the newest copy, which may be another tab's. Returns none if it
// changes nothing.
fn changed_by(make_change: fn(edit Dictionary)) -> Dictionary? {
  @saved.read_again()
  var changed = copy @dictionary
  make_change(edit changed)
  if changed == @dictionary { none } else { changed }
}

fn save_as_new_step(take changed: Dictionary) {
  @history.record(@dictionary)
  @is_step_open = false
  @saved.set(changed)
}

fn change(make_change: fn(edit Dictionary)) {
  if changed_by(make_change) is some(changed) { save_as_new_step(changed) }
}

fn change_if(holds: fn(Dictionary) -> Bool, make_change: fn(edit Dictionary)) -> Bool {
  var held = false
  change(it => {
    held = holds(it)
    if held { make_change(edit it) }
  })

  held
}

pub fn undo_change() {
  var restored = copy @dictionary
  if @history.undo(edit restored) { @saved.set(restored) }
}

pub fn redo_change() {
  var restored = copy @dictionary
  if @history.redo(edit restored) { @saved.set(restored) }
}

// Returns how many of them were new.
pub fn add_words(lines: [Line]) -> Int {
  var added = 0
  change(it => added = add_lines(edit it, lines))
  added
}

// While a form is open, another tab may change what it shows, or give its word's id to another. So
// these three take what was shown, and do nothing but say so if that is no longer there.
pub fn rewrite(shown: Entry, line: Line) -> Outcome {
  var outcome = Outcome.missing
  change(it => if it.entries.has(shown) { outcome = correcting.rewrite(edit it, shown.id, line) })
  outcome
}

pub fn remove(shown: Entry) -> Bool {
  change_if(it => it.entries.has(shown), it => it.remove(shown.id))
}

pub fn declare(shown: Declaration, convention: Convention) -> Bool {
  change_if(it => declaration_of(it.trial) == shown, it => it.propose(convention))
}

pub fn begin_title() { @is_step_open = false }

// All that's typed on one visit to the title's field is undone together. If another tab has emptied
// the history meanwhile, there's no step left to join.
pub fn retitle(title: Str) {
  changed = changed_by(it => it.title = title) else return
  if @is_step_open and @history.can_undo() {
    @saved.set(changed)
  } else {
    save_as_new_step(changed)
  }

  @is_step_open = true
}

pub fn toggle_break(id: Int, at: Int) { change(it => it.toggle_break(id, at)) }

// This doesn't call `propose`, which agrees at once while there's no alphabet. A choice can move
// words even then, and the one that's agreed is there to be tried against.
pub fn try_choice(choice: Choice) { change(it => it.trial = choice.applied_to(it.trial)) }

// This is for a change of letters, marks or signs, which may be the first alphabet.
pub fn try_convention(convention: Convention) { change(it => it.propose(convention)) }

pub fn adopt() { change(it => it.adopt()) }

pub fn abandon() { change(it => it.abandon()) }

pub fn replace_all(other: Dictionary) { change(it => it = other) }
