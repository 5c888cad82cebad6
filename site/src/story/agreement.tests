import ../rules/adding { add_lines }
import ../rules/alphabet { Alphabet }
import ../rules/book { book_of }
import ../rules/convention { Convention }
import ../rules/correcting { rewrite }
import ../rules/lines { parse_lines }
import ../rules/plain_order { Sketch, plain_order, with_plain_letters }
import ../rules/plain_splitting { plain_split }
import ../rules/weighing { Pass }
import ./choices { Choice }
import ./flags { flags }
import ./narration { said_at }
import ./ruler { rungs }
import ./scene { columns }

type Change =
  | add(Sketch)
  | respell(u8, Sketch)
  | remove(u8)
  | toggle_break(u8)
  | choose(Choice)
  | reverse_letters
  | adopt
  | abandon

// The whole list is sorted three ways after each change, so long runs would be slow.
type Changes = List<Change> where it.size <= 16
type Sketches = List<Sketch> where it.size <= 16

fn make_change(edit dictionary: Dictionary, change: Change) {
  // Some of these ids have been removed or never given out, as when another tab got there first.
  ids = dictionary.next_id + 1
  match change {
    :add(word) => {
      add_lines(edit dictionary, parse_lines("{word.typed()} = {ids}"))
    }
    :respell(id, word) => rewrite(edit dictionary, Int(id) % ids, parse_lines(word.typed())[0])
    :remove(id) => dictionary.remove(Int(id) % ids)
    :toggle_break(id) => dictionary.toggle_break(Int(id) % ids, 1)
    :choose(choice) => dictionary.propose(choice.applied_to(dictionary.trial))
    :reverse_letters => dictionary.propose(Convention {
      ..dictionary.trial,
      letters: dictionary.trial.letters.reversed(),
    })
    :adopt => dictionary.adopt()
    :abandon => dictionary.abandon()
  }
}

// The ids in order. Each entry goes in ahead of the first that the plain model puts after it.
fn plain_list(dictionary: Dictionary, version: Version) -> List<Int> {
  convention = if version == :agreed { dictionary.agreed } else { dictionary.trial }
  pieces = dictionary.entries.map(entry => plain_split(entry.word(version), convention))
  var order = List<Int>()
  for at in 0..pieces.size {
    later =
      order.find_where(other => plain_order(pieces[at], pieces[other], convention).0 == :first)
    order.insert(later else order.size, at)
  }

  order.map(at => dictionary.entries[at].id)
}

test "after any changes, the list and its former places are the plain model's" (
  words: Sketches,
  choices: Convention,
  changes: Changes,
) {
  set_time_limit(120s)
  var dictionary = Dictionary(with_plain_letters(choices))
  for word in words { make_change(edit dictionary, :add(word)) }

  for change in changes {
    make_change(edit dictionary, change)
    rows = listing(dictionary)
    expect rows.map(row => row.entry.id) == plain_list(dictionary, :trial)
    agreed = plain_list(dictionary, :agreed)
    for row in rows { expect agreed[row.former] == row.entry.id }
  }
}

test "after any changes, the book and its examples are the plain model's, as agreed" (
  words: Sketches,
  choices: Convention,
  changes: Changes,
) {
  set_time_limit(120s)
  var dictionary = Dictionary(with_plain_letters(choices))
  for word in words { make_change(edit dictionary, :add(word)) }

  for change in changes { make_change(edit dictionary, change) }

  book = book_of(dictionary)
  entries = book.sections.flat_map(section => section.articles.map(article => article.entry))
  expect entries.map(entry => entry.id) == plain_list(dictionary, :agreed)

  pieces = entries.map(entry => plain_split(entry.word(:agreed), dictionary.agreed))
  var due = List<(Pass, Int, Int)>()
  for at in 1..entries.size {
    pass = plain_order(pieces[at - 1], pieces[at], dictionary.agreed).1 else continue
    if pass == :letters or due.any(it => it.0 == pass) { continue }
    due.push((pass, entries[at - 1].id, entries[at].id))
  }

  expect book.examples.map(it => (it.pass, it.first.entry.id, it.second.entry.id)) == due
}

// The proofs only cover calls that return, so this looks for one that doesn't.
test "any words can be listed and stepped under any conventions" (
  typed: List<Text>,
  agreed: Convention,
  trial: Convention,
  version: Version,
) {
  set_time_limit(480s)
  var dictionary = Dictionary { ..Dictionary(agreed), trial }
  add_lines(edit dictionary, parse_lines((typed + agreed.letters + trial.letters).join("\n")))
  rows = listing(dictionary)
  expect flags(rows, Alphabet(trial)).is_empty() == rows.all(row => not row.is_flagged())
  for at, row in rows {
    other = rows.get(row.partner(at)) else row
    walk = walk_between(:listed(row.entry.id), :listed(other.entry.id), dictionary, version)
      else panic("a listed word wasn't found")
    for frame in walk.frames() {
      expect not said_at(walk, frame).is_empty()
      expect columns(walk, frame).count(column => column.is_current) == 1
      expect rungs(walk, frame).count(rung => rung.has_first) <= 1
    }
  }
}
