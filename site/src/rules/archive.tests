import ./declaring { Declaration }
import ./notation { parse_lines }
import ./sample { sample }

test "whatever the forms accept can be saved and opened again" (
  letters: Text,
  sign: Char,
  words: List<Text>,
) {
  var dictionary = sample()
  typed = Declaration { letters, nasal: "ę", tone: "á ǎ", glottal: "{sign}" }
  dictionary.propose(typed.applied_to(dictionary.trial) catch _ { dictionary.trial })
  dictionary.add(parse_lines(words.join("|")))
  expect read_dictionary(write_dictionary(dictionary)) == dictionary
}

test "a damaged file is refused" {
  (good, bad) =
    each((`"ch"`, `"a"`), (`"ch"`, `""`), (`"yura"`, `""`), ("[3]", "[5]"), ("entries", "words"))
  expect read_dictionary(write_dictionary(sample()).replace(good, bad)) is none
}

test "entries that share an id are told apart" {
  expect read_dictionary(write_dictionary(sample()).replace(`"id":1,`, `"id":0,`)) == sample()
}
