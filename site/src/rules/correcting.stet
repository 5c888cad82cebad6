// Corrects an entry, and carries its agreed breaks over to the new spelling.
import ./dictionary { Dictionary, Entry, entry_of }
import ./glyphs { bases_of }
import ./lines { Line }
import ./splitting { Word }

pub type Outcome =
  | saved
  | missing        // The entry isn't there.
  | unclear_break  // What was typed can't show where an agreed break belongs.

pub fn rewrite(edit dictionary: Dictionary, id: Int, line: Line) -> ignorable Outcome {
  claim dictionary.has_only_changed(id, old dictionary)
  claim result == :saved or dictionary == old dictionary
  claim every entry in dictionary.entries {
    if result == :saved and (old dictionary).is_numbered() and entry.id == id {
      entry.word(:trial) == line.word and entry.meaning == line.meaning
    }
  }

  claim (result == :missing) == every entry in dictionary.entries { entry.id != id }
  claim result != :unclear_break or any entry in dictionary.entries {
    entry.id == id
      and not entry.agreed_breaks.is_empty()
      and bases_of(entry.spelling) != bases_of(line.word.spelling)
  }

  // An edit never adds to the breaks that are agreed. Whatever bars are typed, it can only shift
  // them if it changes more than accents and capitals.
  claim every at, entry in old dictionary.entries {
    now = dictionary.entries[at]
    now.agreed_breaks.size <= entry.agreed_breaks.size
      and (bases_of(now.spelling) != bases_of(entry.spelling)
        or now.agreed_breaks == entry.agreed_breaks)
  }

  // Even then, no bar and no trial can take a break from where the two spellings put it.
  claim every at, entry in old dictionary.entries {
    now = dictionary.entries[at]
    (before, after) = (bases_of(entry.spelling), bases_of(now.spelling))
    before == after or are_carried(entry.agreed_breaks, now.agreed_breaks, before, after)
  }

  claim if (old dictionary).is_numbered() { dictionary.is_numbered() }

  edit entry = dictionary.entries.first_where(it => it.id == id) else return :missing
  agreed_breaks = agreed_breaks_in(line.word, entry) else return :unclear_break
  entry = Entry { ..entry_of(id, line), agreed_breaks }
  :saved
}

// Where the entry's agreed breaks fall once it's rewritten as `word`.
fn agreed_breaks_in(word: Word, entry: Entry) -> List<Int>? {
  (before, after) = (bases_of(entry.spelling), bases_of(word.spelling))
  if before == after { return entry.agreed_breaks }

  var moved = List<Int>()
  for turn, at in entry.agreed_breaks {
    invariant moved.size <= turn and are_carried(entry.agreed_breaks[..turn], moved, before, after)

    place = match whereabouts(at, before, after) {
      :at(place) => place
      :cut_off => continue
      :unclear(places) => {
        bar = try bar_for(at, entry.trial_breaks, word.breaks)
        if not places.has(bar) { return none }
        bar
      }
    }

    if not moved.has(place) { moved.push(place) }
  }

  moved.sorted()
}

// The form shows the breaks that are on trial. If this one was among them, and no bar has been
// added or removed, then its bar is the typed one with the same turn.
fn bar_for(at: Int, shown: [Int], typed: [Int]) -> Int? {
  if typed.size != shown.size { return none }
  typed[try shown.find(at)]
}

// Where it's `unclear`, the break belongs at one of these places, but the spellings can't say so.
pub type Whereabouts = at(place: Int) | cut_off | unclear(places: List<Int>)

// Each break is where it belongs, unless it was cut off, and `moved` has no other.
pub spec fn are_carried(breaks: [Int], moved: [Int], before: [Char], after: [Char]) -> Bool {
  none_is_lost = every at in breaks {
    found = whereabouts(at, before, after)
    found == :cut_off or any place in moved { found.allows(place) }
  }

  none_is_new = every place in moved {
    any at in breaks { whereabouts(at, before, after).allows(place) }
  }

  none_is_lost and none_is_new
}

spec fn Whereabouts.allows(self, place: Int) -> Bool {
  match self {
    :at(only) => place == only
    :cut_off => false
    :unclear(places) => places.has(place)
  }
}

// How well a break would fit at one place in the new spelling. The changes are the characters that
// are added, removed or replaced on each side of it. `pair_lost` counts those of the two characters
// beside the break that would no longer be there.
data Fit { changes_before: Int, changes_after: Int, pair_lost: Int }

// The fewest changes fit best, and of those, the place that loses least of the pair.
fn Fit.cost(self) -> (Int, Int) { (@changes_before + @changes_after, @pair_lost) }

fn Fit.has_unchanged_side(self) -> Bool { @changes_before == 0 or @changes_after == 0 }

// `before` and `after` are the bases of the two spellings. This goes by those alone, so no bar and
// no trial can sway it.
pub fn whereabouts(at: Int, before: [Char], after: [Char]) -> Whereabouts {
  if at <= 0 or at >= before.size { return :cut_off }
  pair = before[at - 1..at + 1]
  fits = fits_at_each_place(before[..at], before[at..], pair, after)

  // Where both sides have changed, the break's own two characters are the surer sign.
  if not fits.any(fit => fit.has_unchanged_side())
      and places_between(pair, before).size == 1
      and places_between(pair, after) is [only] {
    return :at(only)
  }

  // Someone who only typed on one side of the break left the other as it was. If what they typed
  // repeats its neighbours, another place can cost less, as from at|sa to katsa|sa. So a place with
  // an unchanged side is allowed beside the cheapest, and the break's own bar has to choose.
  least = fits.map(fit => fit.cost()).min()
  places = places_in(after)
    .filter(place => fits[place].cost() == least or fits[place].has_unchanged_side())

  has_own_character = places.any(place => fits[place].pair_lost < 2)
  may_be_cut_off = before[..at].starts_with(after) or before[at..].ends_with(after)
  if places.is_empty() or (may_be_cut_off and not has_own_character) { return :cut_off }
  if places is [only] and has_own_character and not may_be_cut_off { return :at(only) }
  :unclear(places)
}

// `head` and `tail` are the old spelling's two sides. The places include both ends of `after`,
// since a break that fits best at an end has been cut off.
fn fits_at_each_place(head: [Char], tail: [Char], pair: [Char], after: [Char]) -> List<Fit> {
  head_changes = changes_to_starts(head, after)
  tail_changes = changes_to_starts(tail.reversed(), after.reversed()).reversed()
  List.filled_by(after.size + 1, place => Fit {
    changes_before: head_changes[place],
    changes_after: tail_changes[place],
    pair_lost: pair_lost(pair, after, place),
  })
}

// The places that have a character on both sides.
fn places_in(bases: [Char]) -> List<Int> { List.filled_by(max(bases.size - 1, 0), at => at + 1) }

fn pair_lost(pair: [Char], bases: [Char], place: Int) -> Int {
  [bases.get(place - 1) != pair[0], bases.get(place) != pair[1]].count(is_lost => is_lost)
}

fn places_between(pair: [Char], bases: [Char]) -> List<Int> {
  places_in(bases).filter(place => pair_lost(pair, bases, place) == 0)
}

// For each n, the fewest characters to add, remove or replace to turn `from` into `to[..n]`.
fn changes_to_starts(from: [Char], to: [Char]) -> List<Int> {
  var changes = List.filled_by(to.size + 1, size => Int(size))
  for character in from {
    var without_either = changes[0]
    changes[0] += 1
    for at, wanted in to {
      by_replacing = without_either + (if character == wanted { 0 } else { 1 })
      without_either = changes[at + 1]
      changes[at + 1] = min(by_replacing, min(changes[at], changes[at + 1]) + 1)
    }
  }

  changes
}
