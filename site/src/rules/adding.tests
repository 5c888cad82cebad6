import ../fixtures { dictionary_of }
import ./convention { Convention }
import ./lines { parse_lines }

test "a list that's added twice isn't doubled, but a word can have two meanings" {
  var dictionary = dictionary_of("pa = sun\npa = sun")
  expect add_lines(edit dictionary, parse_lines("pa = sun\npa = day")) == 1
  expect dictionary.entries.map(entry => "{entry.id} {entry.meaning}") == ["0 sun", "1 day"]
}

test "a word that's typed with a break isn't a repeat of one without" {
  expect dictionary_of("patsa\npat|sa").entries.map(entry => entry.trial_breaks) == [[], [3]]
  expect dictionary_of("pat|sa\npatsa").entries.map(entry => entry.trial_breaks) == [[3], []]
}

test "a list that's added again isn't doubled where its breaks have been changed" {
  var dictionary = dictionary_of("tsat|sa")
  dictionary.toggle_break(0, 1)
  expect add_lines(edit dictionary, parse_lines("tsatsa\ntsat|sa\nt|sat|sa")) == 0
  expect add_lines(edit dictionary, parse_lines("t|satsa")) == 1
}

// The last has two marks, which can also be stored in either order.
const accented: List<Text> = [
  "ta",
  "t\u{e1}",
  "T\u{e1}",
  "t|s\u{e1}",
  "ts\u{e1}",
  "t\u{1ea1}\u{301}",
]

type Storage = composed | apart | swapped

fn stored(at: u8, storage: Storage) -> Text {
  text = accented[Int(at) % accented.size]
  match storage {
    :composed => text
    :apart => unicode.nfd(text)
    :swapped => unicode.nfd(text).replace("\u{323}\u{301}", "\u{301}\u{323}")
  }
}

test "the same lines are left out, however each one's accents are stored" (
  lists: List<List<(u8, Storage, Bool, Storage)>>,
) {
  var mixed = Dictionary(Convention {}), alike = Dictionary(Convention {})
  for list in lists {
    text =
      list.map(it => "{stored(it.0, it.1)} = {stored(if it.2 { 1 } else { 5 }, it.3)}").join("\n")
    expect add_lines(edit mixed, parse_lines(text))
      == add_lines(edit alike, parse_lines(unicode.nfc(text)))
  }

  expect mixed.entries.map(it => Entry {
    ..it,
    spelling: unicode.nfc(it.spelling),
    meaning: unicode.nfc(it.meaning),
  }) == alike.entries
}
