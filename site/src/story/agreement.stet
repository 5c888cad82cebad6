// Joins the list that's shown to the comparison that's stepped. The page gets the one from
// `listing` and the other from `walk_between`, and these rules are about just those two calls.
import ../rules/dictionary { Dictionary, Entry, Version }
import ../rules/listing { Row, listing, may_precede }
import ./choosing { Pick, walk_between }
import ./walk { Walk }

pub spec fn link(entry: Entry) -> Pick { :listed(entry.id) }

pub spec fn is_about(walk: Walk, first: Entry, second: Entry, version: Version) -> Bool {
  walk.word(:first) == first.word(version) and walk.word(:second) == second.word(version)
}

// Words that tie in every pass go in the order that they were entered.
pub spec fn puts_first(walk: Walk, first: Entry, second: Entry) -> Bool {
  walk.order() == :first or (walk.order() == :tie and first.id < second.id)
}

// Stepping any two rows gives the order that they have in the list, on trial and as agreed.
pub proof fn list_agrees_with_steps(
  dictionary: Dictionary,
  rows: [Row],
  a: Size,
  b: Size,
  version: Version,
) {
  require dictionary.is_numbered() and rows == listing(dictionary)
  require a < rows.size and b < rows.size

  spec first = rows[a].entry
  spec second = rows[b].entry
  spec is_above = if version == :trial { a < b } else { rows[a].former < rows[b].former }
  claim if walk_between(link(first), link(second), dictionary, version) returns shown {
    shown is some(walk)
      and is_about(walk, first, second, version)
      and puts_first(walk, first, second) == is_above
  }

  prove dictionary.entries.has(first) and dictionary.entries.has(second)
  link_goes_by_keys(first, second, dictionary, version)
  prove may_precede(first, second, dictionary, version) == is_above by { cases version }
}

// If the trial turns any pair round, the row is shown as moved. And the pair that its link opens
// really is stepped one way as agreed, and the other way on trial.
pub proof fn every_move_is_explained(dictionary: Dictionary, rows: [Row], a: Size, b: Size) {
  require dictionary.is_numbered() and rows == listing(dictionary)
  require a < rows.size and b < rows.size

  spec first = rows[a].entry
  spec second = rows[b].entry
  claim if walk_between(link(first), link(second), dictionary, :agreed) returns some(agreed)
      and walk_between(link(first), link(second), dictionary, :trial) returns some(trial) {
    is_turned = puts_first(agreed, first, second) != puts_first(trial, first, second)
    (if is_turned { rows[a].has_moved() })
      and (if rows[a].has_moved() and rows[a].partner(a) == b { is_turned })
  }

  list_agrees_with_steps(dictionary, rows, a, b, :agreed)
  list_agrees_with_steps(dictionary, rows, a, b, :trial)
}

// Unless it's the only one, each row has another to link to.
pub proof fn every_row_has_a_link(dictionary: Dictionary, rows: [Row], at: Size) {
  require rows == listing(dictionary) and at < rows.size and rows.size > 1
  claim 0 <= rows[at].partner(at) < rows.size and rows[at].partner(at) != at
}

proof fn link_goes_by_keys(a: Entry, b: Entry, dictionary: Dictionary, version: Version) {
  require dictionary.is_numbered() and dictionary.entries.has(a) and dictionary.entries.has(b)
  claim if walk_between(link(a), link(b), dictionary, version) returns shown {
    shown is some(walk)
      and is_about(walk, a, b, version)
      and puts_first(walk, a, b) == may_precede(a, b, dictionary, version)
  }

  // The link only carries ids, so each has to lead back to its own entry.
  id_finds_its_entry(dictionary, a)
  id_finds_its_entry(dictionary, b)
}

proof fn id_finds_its_entry(dictionary: Dictionary, entry: Entry) {
  require dictionary.is_numbered() and dictionary.entries.has(entry)
  claim link(entry).entry(dictionary.entries) == entry
}
