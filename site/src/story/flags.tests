import ../fixtures { dictionary_of, usual }
import ../rules/listing { listing }

test "a character is counted once for each word, however it's written" {
  dictionary = dictionary_of("aââ\nsA\u{302}\ntx\ntá", convention: usual)
  expect flags(listing(dictionary), Alphabet(usual))
    == [Flag { character: "â", words: 2 }, Flag { character: "x", words: 1 }]
}

fn flags_of(words: [Text], convention: Convention) -> List<Flag> {
  dictionary = dictionary_of(words.join("\n"), convention: convention)
  flags(listing(dictionary), Alphabet(convention)).sorted_by(flag => flag.character)
}

// With ñ declared and n not, the tilde belongs to the last of these.
const strangers: List<Text> = ["o", "O", "ɨ", "â", "ô", "ẹ", "7", "ñ\u{302}"]
const accents: List<Text> = ["", "\u{301}", "\u{300}", "\u{301}\u{300}"]

test "accents change no flag, and declaring each flag as a letter clears them all" (
  drawn: List<List<(u8, u8, Bool)>>,
) {
  var plain = List<Text>(), marked = List<Text>()
  for at, characters in drawn {
    var bare = "", written = ""
    for (stranger_at, accent_at, is_nasal) in characters {
      stranger = strangers[Int(stranger_at) % strangers.size]
      nasal = if is_nasal and not stranger.starts_with("ñ") { "\u{303}" } else { "" }
      bare.add(stranger)
      written.add("{stranger}{nasal}{accents[Int(accent_at) % accents.size]}")
    }

    plain.push("{bare} = {at}")
    marked.push("{written} = {at}")
  }

  var convention = Convention { ..usual, letters: usual.letters + ["ñ"] }
  found = flags_of(marked, convention)
  expect found == flags_of(plain, convention)

  for flag in found {
    declared = Remedy.letter.applied_to(flag.character, convention) else panic("it isn't offered")
    expect declared == Convention { ..convention, letters: convention.letters + [flag.character] }
    convention = declared
  }

  expect flags_of(marked, convention).is_empty()
}

test "a mark that's part of a character is part of its flag" {
  character = each("'\u{301}", "-\u{301}", " \u{301}", "ñ\u{302}")
  expect flags_of(["t{character}"], Convention { ..usual, letters: ["t", "n", "ñ"] })
    == [Flag { character, words: 1 }]
}

fn remedies(character: Str) -> List<Remedy> {
  Remedy.all.filter(remedy => remedy.applied_to(character, usual) is not none)
}

expect remedies("â") == [Remedy.letter, :tone, :nasal]
expect remedies(each("ô", "f")) == [Remedy.letter]
expect remedies("İ").has(:letter)
expect remedies("ʔ") == [Remedy.letter, :glottal]
expect remedies(each("|", ",", "\u{a0}")).is_empty()
