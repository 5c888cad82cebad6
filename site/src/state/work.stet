// The committee's dictionary, which is kept in this browser.
import router
import storage
import extra/undo

import ../rules/adding { add_lines }
import ../rules/archive { read_saved }
import ../rules/convention { Convention }
import ../rules/correcting { Outcome }
import ../rules/declaring { Declaration, declaration_of }
import ../rules/dictionary { Dictionary, Entry }
import ../rules/lines { Line }
import ../rules/listing { listing }
import ../rules/sample { sample }
import ../story/choices { Choice }

pub var history = undo.History<Dictionary>.new(max_steps: 100)

// All that's typed on one visit to the title's field is undone together.
var is_title_under_way = false

// Once another tab has made a change, undoing this tab's would erase it.
live saved = storage.slot(
  "dictionary",
  sample(),
  from_text: read_saved,
  area: :unsent,
  on.outside_change: @history.clear(),
)

pub live dictionary: Dictionary = @saved.value
pub live is_unreadable = @saved.is_unreadable
pub live is_on_trial = @dictionary.is_on_trial()

// What's sorted follows this, so that no word is sorted again as the title is typed.
pub live untitled = Dictionary { ..@dictionary, title: "" }
pub live rows = listing(@untitled)

// Each of a Dictionary's own changes is proved to keep this, but a handler could go around them.
tested claim @dictionary.is_numbered()

task guard_unsaved_work {
  run while @saved.has_failed

  await router.ask_before_leaving("Your work couldn't be saved. Leave without downloading it?")
}

// Every change goes through here.
fn change(make_change: fn(edit Dictionary), is_to_title: Bool = false) {
  @saved.read_again()
  var changed = copy @dictionary
  make_change(edit changed)
  if changed == @dictionary { return }
  is_same_step = is_to_title and @is_title_under_way and @history.can_undo()
  if not is_same_step { @history.record(@dictionary) }
  @is_title_under_way = is_to_title
  @saved.set(changed)
}

fn change_if(holds: fn(Dictionary) -> Bool, make_change: fn(edit Dictionary)) -> Bool {
  var held = false
  change(it => {
    held = holds(it)
    if held { make_change(edit it) }
  })

  held
}

pub fn undo_change() {
  var restored = copy @dictionary
  if @history.undo(edit restored) { @saved.set(restored) }
}

pub fn redo_change() {
  var restored = copy @dictionary
  if @history.redo(edit restored) { @saved.set(restored) }
}

// Returns how many of them were new.
pub fn add_words(lines: [Line]) -> Int {
  var added = 0
  change(it => added = add_lines(edit it, lines))
  added
}

// While a form is open, another tab may change what it shows, or give its word's id to another. So
// these three take what was shown, and do nothing but say so if that is no longer there.
pub fn rewrite(shown: Entry, line: Line) -> Outcome {
  var outcome = Outcome.missing
  change(it => if it.entries.has(shown) { outcome = correcting.rewrite(edit it, shown.id, line) })
  outcome
}

pub fn remove(shown: Entry) -> Bool {
  change_if(it => it.entries.has(shown), it => it.remove(shown.id))
}

pub fn declare(shown: Declaration, convention: Convention) -> Bool {
  change_if(it => declaration_of(it.trial) == shown, it => it.propose(convention))
}

pub fn begin_title() { @is_title_under_way = false }

pub fn retitle(title: Str) { change(it => it.title = title, is_to_title: true) }

pub fn toggle_break(id: Int, at: Int) { change(it => it.toggle_break(id, at)) }

pub fn try_choice(choice: Choice) { change(it => it.trial = choice.applied_to(it.trial)) }

pub fn adopt() { change(it => it.adopt()) }

pub fn abandon() { change(it => it.abandon()) }

pub fn try_convention(convention: Convention) { change(it => it.propose(convention)) }

pub fn replace_all(other: Dictionary) { change(it => it = other) }
