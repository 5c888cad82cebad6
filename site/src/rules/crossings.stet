// Finds the words that have changed sides between two orders of a list. Throughout, `former` has
// the place that each row of the new order had in the old one.

pub spec fn have_crossed(former: [Int], a: Int, b: Int) -> Bool {
  (a < b and former[a] > former[b]) or (b < a and former[b] > former[a])
}

// For each row, names another that it has changed sides with, if there is one.
pub fn crossings(former: [Int]) -> List<Int?> {
  claim result.size == former.size
  claim every row in 0..former.size {
    if result[row] is some(other) {
      0 <= other < former.size and have_crossed(former, row, other)
    } else {
      every other in 0..former.size { not have_crossed(former, row, other) }
    }
  }

  (above, below) = (latest_above(former), earliest_below(former))
  List.filled_by(former.size, row => witness(former, row, above[row], below[row]))
}

// A row that rose is best explained by one that it overtook.
fn witness(former: [Int], row: Int, above: Int, below: Int) -> Int? {
  was_overtaken = former[above] > former[row]
  overtook = former[below] < former[row]
  if overtook and (former[row] > row or not was_overtaken) { return below }
  if was_overtaken { above } else { none }
}

// For each row, the one at or above it that used to come last.
fn latest_above(former: [Int]) -> List<Int> {
  claim result.size == former.size
  claim every row in 0..former.size {
    0 <= result[row] <= row and every other in 0..=row { former[other] <= former[result[row]] }
  }

  var found = List<Int>(), latest = 0
  for row in 0..former.size {
    if former[row] > former[latest] { latest = row }
    found.push(latest)
  }

  found
}

// For each row, the one at or below it that used to come first.
fn earliest_below(former: [Int]) -> List<Int> {
  claim result.size == former.size
  claim every row in 0..former.size {
    row <= result[row] < former.size
      and every other in row..former.size { former[other] >= former[result[row]] }
  }

  var found = List.filled(former.size, 0), earliest = former.size - 1
  for row in reverse 0..former.size {
    invariant min(row, former.size - 1) <= earliest < former.size

    if former[row] < former[earliest] { earliest = row }
    found[row] = earliest
  }

  found
}
