import ./alphabet { Alphabet }
import ./splitting { Kind, Word, split }

const usual = Declaration { letters: "a", nasal: "ã", tone: "á", glottal: "'" }

fn outcome(declaration: Declaration) -> Text {
  _ = declaration.applied_to(Convention {}) catch refusal { return refusal.reason }
  "accepted"
}

test "letters and marks are read in order, and the other choices are left alone" {
  typed = Declaration {
    letters: " A, Ch,\nn\u{303}\u{a0}k' ",
    nasal: "ę",
    tone: "ò É",
    glottal: "Ꞌ ʔ",
  }

  declared = typed.applied_to(Convention { tone: :ignored })
  expect declared == Convention {
    letters: ["a", "ch", "ñ", "k'"],
    nasal_marks: ['\u{328}'],
    tone_marks: ['\u{300}', '\u{301}'],
    glottal_signs: ['ꞌ', 'ʔ'],
    tone: :ignored,
  }

  expect declaration_of(declared).applied_to(declared) == declared
}

expect outcome(Declaration { letters: "", nasal: "", tone: "", glottal: "" }) == "accepted"

test "a mistake is refused by name" {
  expect outcome(Declaration { ..usual, letters: "a ch CH" }).starts_with("‹ch› is in the alphabet")
  expect outcome(Declaration { ..usual, letters: "k' k’", glottal: "' ’" })
    .starts_with("‹k’› is in")
  expect outcome(Declaration { ..usual, letters: "t|s" }).starts_with("‹t|s› can't be declared")
  expect outcome(Declaration { ..usual, letters: "a \u{301}" }).contains("begins with a mark")
  expect outcome(Declaration { ..usual, tone: "´" }).starts_with("‹´› should be one letter")
  expect outcome(Declaration { ..usual, tone: "áà" }).starts_with("‹áà› should be one letter")
  expect outcome(Declaration { ..usual, tone: "õ" }) == "The mark on ‹ã› is listed twice."
  expect outcome(Declaration { ..usual, glottal: "'’" }).starts_with("‹'’› should be a single sign")
}

const close_letters: List<Text> = [
  "a", "A", "á", "ã", "ã\u{301}", "á\u{303}", "á\u{301}", "ą\u{301}", "á\u{328}", "aa", "ãa", "aã",
  "aã\u{301}", "aá\u{303}", "a'", "a’", "'", "Ꞌ", "-", "s", "ſ",
]

test "if two letters can both be declared, each is read as itself" {
  set_time_limit(120s)
  typed = [each(close_letters), each(close_letters)]
  declared = Declaration { ..usual, letters: typed.join(" "), glottal: "' ’ ꞌ" }.applied_to(
    Convention {}
  ) catch _ {
    return
  }

  for rank, letter in typed {
    pieces = split(Word { spelling: letter }, Alphabet(declared))
    expect pieces.map(piece => piece.kind) == [Kind.letter(rank)]
  }
}
