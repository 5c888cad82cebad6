// The word list in the order of the trial, with how each entry has moved from the agreed order.
import ./alphabet { Alphabet }
import ./crossings { crossings }
import ./dictionary { Dictionary, Entry, Version }
import ./sorting { sorted_order }
import ./weighing { Reading, read_word }

// `former` is the row that the entry has in the agreed order, and `crossed` is the row of an entry
// that it has changed sides with.
pub data Row { entry: Entry, reading: Frozen<Reading>, former: Int, crossed: Int? }

pub fn listing(dictionary: Dictionary) -> List<Row> {
  // The rows are the entries in the order that `sorted_order` vouches for.
  claim result.map(row => row.entry)
    == sorted_order(read_all(dictionary, :trial)).map(at => dictionary.entries[at])

  readings = read_all(dictionary, :trial)
  order = sorted_order(readings)
  agreed_rows = if dictionary.is_on_trial() {
    rows_in(sorted_order(read_all(dictionary, :agreed)))
  } else {
    rows_in(order)
  }

  former = order.map(at => agreed_rows[at])
  crossed = crossings(former)
  List.filled_by(order.size, row => Row {
    entry: dictionary.entries[order[row]],
    reading: Frozen.of(readings[order[row]]),
    former: former[row],
    crossed: crossed[row],
  })
}

fn read_all(dictionary: Dictionary, version: Version) -> List<Reading> {
  alphabet = Alphabet(dictionary.convention(version))
  dictionary.entries.map(entry => read_word(entry.word(version), alphabet))
}

// Turns "which entry is in each row" into "which row each entry is in".
fn rows_in(order: [Int]) -> List<Int> {
  var rows = List.filled(order.size, 0)
  for row, at in order { rows[at] = row }

  rows
}

pub fn Row.is_flagged(self) -> Bool { @reading.pieces.any(piece => piece.kind == :undeclared) }

pub fn Row.has_moved(self) -> Bool { @crossed is not none }
