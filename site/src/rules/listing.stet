// The word list in the order of the trial, with how each entry has moved from the agreed order.
import ./alphabet { Alphabet }
import ./crossings { crossings }
import ./dictionary { Dictionary, Entry, Version }
import ./sorting { sorted_order }
import ./weighing { Reading, read_word }

// `former` is the row that the entry has in the agreed order, and `crossed` is the row of an entry
// that it has changed sides with.
pub data Row { entry: Entry, reading: Frozen<Reading>, former: Int, crossed: Int? }

pub fn listing(dictionary: Dictionary) -> List<Row> {
  // The rows are the entries in the order that `sorted_order` vouches for. Only this claim says
  // that ties stay in the order of entry even if the ids aren't in order.
  claim result.map(row => row.entry)
    == sorted_order(read_all(dictionary, :trial)).map(at => dictionary.entries[at])

  // Every entry is listed once, as the trial reads it.
  claim is_permutation(result.map(row => row.entry), dictionary.entries)
  claim every row in result {
    row.reading.value == reading_of(row.entry, dictionary, :trial)
  }

  // The rows are in the order of their keys on trial.
  claim every later, row in result {
    every earlier in 0..later {
      may_precede(result[earlier].entry, row.entry, dictionary, :trial)
    }
  }

  // Each row has a former place of its own, and those are in the order of the keys as agreed.
  claim every at, row in result {
    0 <= row.former < result.size and every other in 0..at { result[other].former != row.former }
  }

  claim every a in result {
    every b in result {
      if a.former < b.former { may_precede(a.entry, b.entry, dictionary, :agreed) }
    }
  }

  // A row names one that it has changed sides with, unless there's none.
  claim every at, row in result {
    if row.crossed is some(other) {
      0 <= other < result.size and have_changed_sides(result, at, other)
    } else {
      every other in 0..result.size { not have_changed_sides(result, at, other) }
    }
  }

  readings = read_all(dictionary, :trial)
  order = sorted_order(readings)
  agreed_rows = if dictionary.is_on_trial() {
    rows_in(sorted_order(read_all(dictionary, :agreed)))
  } else {
    prove every at, entry in dictionary.entries {
      readings[at] == reading_of(entry, dictionary, :agreed)
    }

    rows_in(order)
  }

  prove every a, row_a in agreed_rows {
    every b, row_b in agreed_rows {
      if row_a < row_b {
        may_precede(dictionary.entries[a], dictionary.entries[b], dictionary, :agreed)
      }
    }
  }

  prove range_list(0, readings.size).map(at => dictionary.entries[at]) == dictionary.entries
  prove is_permutation(order.map(at => dictionary.entries[at]), dictionary.entries)
  former = order.map(at => agreed_rows[at])
  crossed = crossings(former)
  List.filled_by(order.size, row => Row {
    entry: dictionary.entries[order[row]],
    reading: Frozen.of(readings[order[row]]),
    former: former[row],
    crossed: crossed[row],
  })
}

pub spec fn reading_of(entry: Entry, dictionary: Dictionary, version: Version) -> Reading {
  read_word(entry.word(version), Alphabet(dictionary.convention(version)))
}

// The key of `a` is lighter, or else the two tie and `a` was entered first. Ids only tell that if
// they're in order.
pub spec fn may_precede(a: Entry, b: Entry, dictionary: Dictionary, version: Version) -> Bool {
  first = reading_of(a, dictionary, version).sort_key
  second = reading_of(b, dictionary, version).sort_key
  first < second or (not second < first and (a.id < b.id or not dictionary.is_numbered()))
}

pub spec fn have_changed_sides(rows: [Row], a: Int, b: Int) -> Bool {
  (a < b) != (rows[a].former < rows[b].former)
}

fn read_all(dictionary: Dictionary, version: Version) -> List<Reading> {
  claim result.size == dictionary.entries.size
  claim every at, entry in dictionary.entries {
    result[at] == reading_of(entry, dictionary, version)
  }

  alphabet = Alphabet(dictionary.convention(version))
  dictionary.entries.map(entry => read_word(entry.word(version), alphabet))
}

// Turns "which entry is in each row" into "which row each entry is in".
fn rows_in(order: [Int]) -> List<Int> {
  proved require is_permutation(order, range_list(0, order.size))
  claim result.size == order.size
  claim every at, row in result { 0 <= row < order.size and order[row] == at }

  var rows = List.filled(order.size, 0)
  for row, at in order { rows[at] = row }

  rows
}

pub fn Row.is_flagged(self) -> Bool {
  claim result == any piece in @reading.pieces { piece.kind is :undeclared }

  @reading.pieces.any(piece => piece.kind == :undeclared)
}

pub fn Row.has_moved(self) -> Bool { @crossed is not none }

// The row that this one's link compares it with. A word that moved is compared with one that it
// changed sides with, and any other with its neighbour.
pub fn Row.partner(self, at: Int) -> Int {
  @crossed else (if at == 0 { 1 } else { at - 1 })
}
