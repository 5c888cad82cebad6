import ./convention { Convention }

fn pieces_of(spelling: Str, breaks: List<Int> = []) -> List<Piece> {
  letters: List<Text> = [
    "a", "aa", "ch", "g", "h", "k'", "n", "ñ", "ng", "s", "sh", "tsh", "t", "ts",
  ]
  split(Word { spelling, breaks }, Alphabet(Convention { letters }))
}

fn cut(spelling: Str, breaks: List<Int> = []) -> Text {
  pieces_of(spelling, breaks: breaks)
    .map(piece => if piece.kind == :undeclared { "[{piece.text()}]" } else { piece.text() })
    .join(".")
}

test "the longest letter is taken, wherever it stands in the alphabet" {
  expect cut("tshatsatang") == "tsh.a.ts.a.t.a.ng"
  expect cut("aaa") == "aa.a"
  expect cut("") == ""
}

test "a break parts a letter, and the longest that still fits is taken" {
  expect cut("tsha", breaks: [1]) == "t.sh.a"
  expect cut("tsha", breaks: [2]) == "ts.h.a"
  expect cut("tsha", breaks: [2, 1]) == "t.s.h.a"
  expect cut("tsha", breaks: [0, 3, 4, 99, -1]) == "tsh.a"
}

test "capitals and accents don't hide a letter, and stay as they were typed" {
  expect cut("TSãáNg") == "TS.ãá.Ng"
  expect cut("a\u{303}\u{301}a") == "a\u{303}\u{301}a"
}

test "a letter's own mark isn't an accent" {
  expect pieces_of("n\u{303}").map(piece => piece.kind) == [Kind.letter(7)]
  expect cut("ñg") == "ñ.g"
  expect cut("ñ\u{303}") == "[ñ\u{303}]"
}

test "of two letters on one base, the one with more marks is taken" {
  alphabet = Alphabet(Convention { letters: ["a", "ã\u{301}"] })
  expect split(Word { spelling: "ã\u{301}" }, alphabet)[0].kind == :letter(1)
}

test "two letters that stack the same marks in opposite orders are told apart" {
  alphabet = Alphabet(Convention { letters: ["a", "á\u{300}", "à\u{301}"] })
  expect split(Word { spelling: "à\u{301}á\u{300}" }, alphabet).map(piece => piece.kind)
    == [Kind.letter(2), :letter(1)]
}

test "any way of writing the glottal stop will do, in a letter or alone" {
  expect pieces_of("k’ʼ-Ꞌ ").map(piece => piece.kind)
    == [Kind.letter(5), :glottal, :space, :glottal, :space]
}

test "what isn't declared is kept and flagged" {
  expect cut("cachâ7") == "[c].a.ch.[â].[7]"
  expect cut("aâ") == "a.[â]"
  expect cut("a\u{200b}a") == "a.[\u{200b}].a"
  expect cut("\u{301}'\u{301}") == "[\u{301}].['\u{301}]"
}

test "a small character that only resembles a letter is flagged" {
  expect cut("ſatſa") == "[ſ].a.t.[ſ].a"
}

test "any word splits by any alphabet without a panic" (word: Word, convention: Convention) {
  expect split(word, Alphabet(convention)).map(piece => piece.text()).join("") == word.spelling
}

// A plain way to split unmarked words, which shares nothing with the real one, nor with the fuller
// model in plain_splitting.tests.
fn split_unmarked(stretch: Str, letters: [Text]) -> List<Text> {
  var pieces = List<Text>(), at = 0
  while at < stretch.size {
    sizes = letters.filter(letter => stretch[at..].starts_with(letter)).map(letter => letter.size)
    size = sizes.max() else 1
    pieces.push(stretch[at..at + size])
    at += size
  }

  pieces
}

fn spell(choices: [Bool]) -> Text {
  choices.map(is_t => if is_t { "t" } else { "s" }).join("")
}

test "splitting matches a plain model" (
  declared: List<List<Bool>>,
  head: List<Bool>,
  tail: List<Bool>,
) {
  letters =
    declared.map(letter => spell(letter[..min(letter.size, 3)])).filter(letter => letter != "")
  word = Word { spelling: spell(head + tail), breaks: [head.size] }
  expect split(word, Alphabet(Convention { letters })).map(piece => piece.text())
    == split_unmarked(spell(head), letters) + split_unmarked(spell(tail), letters)
}
