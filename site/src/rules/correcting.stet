// Finds where a break belongs once its word's spelling has been corrected. This goes by the two
// spellings alone, so no bar and no trial can sway it.

// Where it's `unclear`, the break belongs at one of these places, but the spellings can't say so.
pub type Whereabouts = at(place: Int) | cut_off | unclear(places: List<Int>)

// Each break is where it belongs, unless it was cut off, and `moved` has no other.
pub spec fn are_carried(breaks: [Int], moved: [Int], before: [Char], after: [Char]) -> Bool {
  none_is_lost = every at in breaks {
    found = whereabouts(at, before, after)
    found == :cut_off or any place in moved { found.allows(place) }
  }

  none_is_new = every place in moved {
    any at in breaks { whereabouts(at, before, after).allows(place) }
  }

  none_is_lost and none_is_new
}

spec fn Whereabouts.allows(self, place: Int) -> Bool {
  match self {
    :at(only) => place == only
    :cut_off => false
    :unclear(places) => places.has(place)
  }
}

// `before` and `after` are the bases of the two spellings.
pub fn whereabouts(at: Int, before: [Char], after: [Char]) -> Whereabouts {
  if at <= 0 or at >= before.size { return :cut_off }
  pair = before[at - 1..at + 1]

  // For each place in `after`, how many characters change on either side if the break goes there.
  left = changes_to_starts(before[..at], after)
  right = changes_to_starts(before[at..].reversed(), after.reversed()).reversed()

  // Where both sides have changed, the break's own two characters are the surer sign.
  if not left.has(0)
      and not right.has(0)
      and places_between(pair, before).size == 1
      and places_between(pair, after) is [only] {
    return :at(only)
  }

  // It may belong where one whole side is as it was, or wherever the least has changed.
  costs =
    List.filled_by(left.size, place => (left[place] + right[place], -kept(pair, after, place)))
  least = costs.min()
  places =
    places_in(after).filter(place => left[place] == 0 or right[place] == 0 or costs[place] == least)

  has_own_character = places.any(place => kept(pair, after, place) > 0)
  may_be_cut_off = before[..at].starts_with(after) or before[at..].ends_with(after)
  if places.is_empty() or (may_be_cut_off and not has_own_character) { return :cut_off }
  if places is [only] and has_own_character and not may_be_cut_off { return :at(only) }
  :unclear(places)
}

fn places_in(bases: [Char]) -> List<Int> { List.filled_by(max(bases.size - 1, 0), at => at + 1) }

// How many of the pair are on their own side of this place.
fn kept(pair: [Char], bases: [Char], place: Int) -> Int {
  [bases.get(place - 1) == pair[0], bases.get(place) == pair[1]].count(is_kept => is_kept)
}

fn places_between(pair: [Char], bases: [Char]) -> List<Int> {
  places_in(bases).filter(place => kept(pair, bases, place) == 2)
}

// For each n, the fewest characters to add, remove or replace to turn `from` into `to[..n]`.
fn changes_to_starts(from: [Char], to: [Char]) -> List<Int> {
  var changes = List.filled_by(to.size + 1, size => Int(size))
  for character in from {
    var without_either = changes[0]
    changes[0] += 1
    for at, wanted in to {
      by_replacing = without_either + (if character == wanted { 0 } else { 1 })
      without_either = changes[at + 1]
      changes[at + 1] = min(by_replacing, min(changes[at], changes[at + 1]) + 1)
    }
  }

  changes
}
