test "a word that jumps is named by each word that it passed" {
  expect crossings([0, 3, 1, 2, 4]) == [none, some(2), some(1), some(1), none]
}

test "a word can keep its number and still have changed sides" {
  expect crossings([2, 1, 0]) == [some(2), some(0), some(0)]
}

test "a word that rose names one below it, and one that fell names one above" (ranks: List<u8>) {
  former = List.filled_by(ranks.size, at => Int(at)).sorted_by(at => ranks[at])
  for row, crossed in crossings(former) {
    if former[row] > row { expect crossed is some(other) and other > row }
    if former[row] < row { expect crossed is some(other) and other < row }
  }
}
