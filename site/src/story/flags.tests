import ../rules/dictionary { Dictionary }
import ../rules/listing { listing }
import ../rules/notation { parse_lines }
import ./examples { usual }

test "a character is counted once for each word, however it's written" {
  var dictionary = Dictionary(usual)
  dictionary.add(parse_lines("aââ\nsA\u{302}\ntx\ntá"))
  expect flags(listing(dictionary))
    == [Flag { character: "â", words: 2 }, Flag { character: "x", words: 1 }]
}

fn remedies(character: Str) -> List<Remedy> {
  Remedy.all.filter(remedy => remedy.applied_to(character, usual) is not none)
}

expect remedies("â") == [Remedy.letter, :tone, :nasal]
expect remedies(each("ô", "f")) == [Remedy.letter]
expect remedies("İ").has(:letter)
expect remedies("ʔ") == [Remedy.letter, :glottal]
expect remedies(each("|", ",", "\u{a0}")).is_empty()
