// Sorts a word list, so that it agrees with the stepped comparison.
import ./weighing { Reading, SortKey }

// Returns the positions of the readings in alphabetical order.
pub fn sorted_order(readings: [Reading]) -> List<Int> {
  require every reading in readings { reading.sort_key.size == readings[0].sort_key.size }

  // Every word is listed exactly once.
  claim is_permutation(result, range_list(0, readings.size))

  // Any two words are in the order of their keys, which `steps` is proved to reach too.
  claim every later in 0..result.size {
    every earlier in 0..later { is_keyed_first(readings, result[earlier], result[later]) }
  }

  order_by_key(readings)
}

// Words that tie in every pass stay in the order that they were entered.
pub spec fn is_keyed_first(readings: [Reading], a: Int, b: Int) -> Bool {
  (first, second) = (readings[a].sort_key, readings[b].sort_key)
  first < second or (not second < first and a < b)
}

fn order_by_key(readings: [Reading]) -> List<Int> {
  claim is_permutation(result, range_list(0, readings.size))
  claim every at in result { 0 <= at < readings.size }
  claim result.all_distinct(at => at)
  claim result.sorted((a, b) => is_before(readings, a, b))

  var order = List.filled_by(readings.size, at => Int(at))
  order.sort_with((a, b) => is_before(readings, a, b))
  order
}

fn is_before(readings: [Reading], a: Int, b: Int) -> Bool {
  if a < b {
    readings[a].sort_key <= readings[b].sort_key
  } else {
    readings[a].sort_key < readings[b].sort_key
  }
}
