import ./alphabet { Alphabet }
import ./convention { Convention }
import ./splitting { Word }
import ./weighing { read_word }

fn order_of(spellings: [Str]) -> List<Int> {
  alphabet = Alphabet(Convention { letters: ["a", "c", "ch", "u"] })
  sorted_order(spellings.map(spelling => read_word(Word { spelling }, alphabet)))
}

expect order_of([]).is_empty()
expect order_of(["cha", "x", "cu", "cá", "ca"]) == [4, 3, 2, 0, 1]

test "words that tie stay in the order that they were entered" {
  expect order_of(["cu", "a\u{301}", "cu", "\u{e1}"]) == [1, 3, 0, 2]
}
