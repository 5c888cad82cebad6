// Joins the list and the book that are shown to the comparison that's stepped. The page gets them
// from `listing`, `book_of` and `walk_between`, and these rules are about just those calls.
import ../rules/book { Book, Example, book_of, in_order, is_decided_by, without_trial }
import ../rules/dictionary { Dictionary, Entry, Version }
import ../rules/listing { Row, listing, may_precede, reading_of }
import ../rules/weighing { passes }
import ./choosing { Pick, walk_between }
import ./walk { Walk }

pub spec fn link(entry: Entry) -> Pick { :listed(entry.id) }

pub spec fn is_about(walk: Walk, first: Entry, second: Entry, version: Version) -> Bool {
  walk.word(:first) == first.word(version) and walk.word(:second) == second.word(version)
}

// Words that tie in every pass go in the order that they were entered.
pub spec fn puts_first(walk: Walk, first: Entry, second: Entry) -> Bool {
  walk.order() == :first or (walk.order() == :tie and first.id < second.id)
}

// Stepping any two rows gives the order that they have in the list, on trial and as agreed.
pub proof fn list_agrees_with_steps(
  dictionary: Dictionary,
  rows: [Row],
  a: Size,
  b: Size,
  version: Version,
) {
  require dictionary.is_numbered() and rows == listing(dictionary)
  require a < rows.size and b < rows.size

  spec first = rows[a].entry
  spec second = rows[b].entry
  spec is_above = if version == :trial { a < b } else { rows[a].former < rows[b].former }
  claim if walk_between(link(first), link(second), dictionary, version) returns shown {
    shown is some(walk)
      and is_about(walk, first, second, version)
      and puts_first(walk, first, second) == is_above
  }

  prove dictionary.entries.has(first) and dictionary.entries.has(second)
  link_goes_by_keys(first, second, dictionary, version)
  prove may_precede(first, second, dictionary, version) == is_above by { cases version }
}

// If the trial turns any pair round, the row is shown as moved. And the pair that its link opens
// really is stepped one way as agreed, and the other way on trial.
pub proof fn every_move_is_explained(dictionary: Dictionary, rows: [Row], a: Size, b: Size) {
  require dictionary.is_numbered() and rows == listing(dictionary)
  require a < rows.size and b < rows.size

  spec first = rows[a].entry
  spec second = rows[b].entry
  claim if walk_between(link(first), link(second), dictionary, :agreed) returns some(agreed)
      and walk_between(link(first), link(second), dictionary, :trial) returns some(trial) {
    is_turned = puts_first(agreed, first, second) != puts_first(trial, first, second)
    (if is_turned { rows[a].has_moved() })
      and (if rows[a].has_moved() and rows[a].partner(a) == b { is_turned })
  }

  list_agrees_with_steps(dictionary, rows, a, b, :agreed)
  list_agrees_with_steps(dictionary, rows, a, b, :trial)
}

// Unless it's the only one, each row has another to link to.
pub proof fn every_row_has_a_link(dictionary: Dictionary, rows: [Row], at: Size) {
  require rows == listing(dictionary) and at < rows.size and rows.size > 1
  claim 0 <= rows[at].partner(at) < rows.size and rows[at].partner(at) != at
}

// Stepping any two of the book's entries as agreed gives the order that they have there.
pub proof fn book_agrees_with_steps(dictionary: Dictionary, book: Book, a: Size, b: Size) {
  require dictionary.is_numbered() and book == book_of(dictionary)
  require a < b < in_order(book.sections).size

  spec first = in_order(book.sections)[a].entry
  spec second = in_order(book.sections)[b].entry
  claim if walk_between(link(first), link(second), dictionary, :agreed) returns shown {
    shown is some(walk)
      and is_about(walk, first, second, :agreed)
      and puts_first(walk, first, second)
  }

  prove dictionary.entries.map(without_trial).has(first)
  prove dictionary.entries.map(without_trial).has(second)
  id_finds_agreed_word(dictionary, first)
  id_finds_agreed_word(dictionary, second)
}

// Following an example steps its two entries, and its own pass puts the first one first.
pub proof fn stepper_bears_out_example(dictionary: Dictionary, book: Book, example: Example) {
  require dictionary.is_numbered() and book == book_of(dictionary) and book.examples.has(example)

  spec first = example.first.entry
  spec second = example.second.entry
  claim if walk_between(link(first), link(second), dictionary, :agreed) returns shown {
    shown is some(walk)
      and is_about(walk, first, second, :agreed)
      and walk.order() == :first
      and if walk.last_step() returns step { walk.passes.get(step.pass) == example.pass }
  }

  prove dictionary.entries.map(without_trial).has(first)
  prove dictionary.entries.map(without_trial).has(second)
  id_finds_agreed_word(dictionary, first)
  id_finds_agreed_word(dictionary, second)
  prove example.first.reading.value == reading_of(first, dictionary, :agreed)
  prove example.second.reading.value == reading_of(second, dictionary, :agreed)
  prove every turn in 0..passes(dictionary.agreed).size {
    if is_decided_by(turn, example.first, example.second)
        and Walk(first.word(:agreed), second.word(:agreed), dictionary.agreed) returns walk {
      walk.order() == :first and if walk.last_step() returns step { step.pass == turn }
    }
  } by {
    first_difference_decides(example, turn, dictionary)
  }
}

proof fn first_difference_decides(example: Example, turn: Int, dictionary: Dictionary) {
  spec first = example.first.entry
  spec second = example.second.entry

  require example.first.reading.value == reading_of(first, dictionary, :agreed)
  require example.second.reading.value == reading_of(second, dictionary, :agreed)

  claim if is_decided_by(turn, example.first, example.second)
      and Walk(first.word(:agreed), second.word(:agreed), dictionary.agreed) returns walk {
    walk.order() == :first and if walk.last_step() returns step { step.pass == turn }
  }
}

proof fn id_finds_agreed_word(dictionary: Dictionary, entry: Entry) {
  require dictionary.is_numbered() and dictionary.entries.map(without_trial).has(entry)
  claim link(entry).word(dictionary.entries, :agreed) == entry.word(:agreed)
}

proof fn link_goes_by_keys(a: Entry, b: Entry, dictionary: Dictionary, version: Version) {
  require dictionary.is_numbered() and dictionary.entries.has(a) and dictionary.entries.has(b)
  claim if walk_between(link(a), link(b), dictionary, version) returns shown {
    shown is some(walk)
      and is_about(walk, a, b, version)
      and puts_first(walk, a, b) == may_precede(a, b, dictionary, version)
  }

  // The link only carries ids, so each has to lead back to its own entry.
  id_finds_its_entry(dictionary, a)

  // So does the second.
  id_finds_its_entry(dictionary, b)
}

proof fn id_finds_its_entry(dictionary: Dictionary, entry: Entry) {
  require dictionary.is_numbered() and dictionary.entries.has(entry)
  claim link(entry).entry(dictionary.entries) == entry
}
