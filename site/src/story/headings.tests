import ../fixtures { dictionary_of, with_letters }
import ../rules/adding { add_lines }
import ../rules/book { book_of }
import ../rules/convention { Convention }
import ../rules/dictionary { Dictionary }
import ../rules/lines { parse_lines }
import ../rules/plain_order { Sketch, plain_order, trimmed, with_plain_letters }
import ../rules/plain_splitting { PlainPiece, plain_split }
import ../rules/weighing { Pass }

fn outline(letters: Str, words: Str, choices: Convention = Convention {}) -> List<Text> {
  convention = with_letters(letters, choices: choices)
  book = book_of(dictionary_of(words.replace(", ", "\n"), convention: convention))
  book.sections.map(section => {
    spellings = section.articles.map(article => article.entry.spelling)
    "{heading_of(section, book.alphabet).text()}: {spellings.join(" ")}"
  })
}

const few_letters = "a ch e i k m r s t ts u"
const twelve_words = "'aka, ’ima, Ãma, ãka, áma, ama, Chama, cama, ómi, oka, -re, '"

test "a word stands under the first thing that the pass for letters weighs" {
  expect outline(few_letters, twelve_words) == [
    "Signs only: '",
    "-: -re",
    "a: 'aka ãka ama áma Ãma",
    "ch: Chama",
    "i: ’ima",
    "c, not in the alphabet: cama",
    "o, not in the alphabet: oka ómi",
  ]
}

test "a glottal stop that's a letter has one heading, and so has a nasal letter" {
  choices = Convention { nasal: :own_letter, glottal: :first_letter }
  expect outline(few_letters, twelve_words, choices: choices) == [
    "-: -re",
    "': ' 'aka ’ima",
    "a: ama áma",
    "ã: ãka Ãma",
    "ch: Chama",
    "c, not in the alphabet: cama",
    "o, not in the alphabet: oka ómi",
  ]
}

test "tone makes headings on undeclared characters too, and an ignored hyphen makes none" {
  choices = Convention { tone: :own_letter, spaces: :ignored }
  expect outline(few_letters, twelve_words, choices: choices) == [
    "Signs only: '",
    "a: 'aka ãka ama Ãma",
    "á: áma",
    "ch: Chama",
    "i: ’ima",
    "r: -re",
    "c, not in the alphabet: cama",
    "o, not in the alphabet: oka",
    "ó, not in the alphabet: ómi",
  ]
}

test "a glottal sign is written as in the alphabet, or else as the first that's declared" {
  expect outline("a i ’ k r u", "'aka, ’ira, ika, kara") == ["i: ika", "’: 'aka ’ira", "k: kara"]
  choices = Convention { glottal: :last_letter, nasal: :own_letter }
  expect outline("a k’a", "Ꞌa, ’aa, K'ã, Xa", choices: choices)
    == ["k’ã: K'ã", "': Ꞌa ’aa", "x, not in the alphabet: Xa"]
}

test "a heading keeps its letter's own marks, and shows where a long letter has a new one" {
  expect outline("aa ñ", "Ãáñ, àã, aá, Ñ\u{301}, Ế", choices: Convention { nasal: :own_letter })
    == ["aa: aá", "aã: àã", "ãa: Ãáñ", "ñ: Ñ\u{301}", "ê, not in the alphabet: Ế"]
}

test "things that would be written alike still get different headings" {
  expect outline("a -", "-a, ' a") == ["Space: ' a", "-: -a"]
  expect outline("a", "\u{302}a, ◌\u{302}a, \u{200b}a") == [
    "◌\u{302} alone, not in the alphabet: \u{302}a",
    "U+200B, not in the alphabet: \u{200b}a",
    "◌\u{302}, not in the alphabet: ◌\u{302}a",
  ]
}

// The word as far as the first piece that the plain model's pass for letters doesn't skip.
fn plain_opening(word: Word, convention: Convention) -> List<PlainPiece> {
  pieces = trimmed(plain_split(word, convention), convention)
  at = pieces.find_where(piece => plain_order([], [piece], convention).1 == Pass.letters)
  pieces[..(at.map(it => it + 1) else 0)]
}

fn is_same_opening(a: Word, b: Word, convention: Convention) -> Bool {
  (first, second) = (plain_opening(a, convention), plain_opening(b, convention))

  // An opening may stop at a hyphen that's inside its word, so nothing more is passed over.
  plain_order(first, second, Convention { ..convention, affixes: :as_written }).1 != Pass.letters
}

const prefixes: List<Text> = [
  "",
  "'",
  "’-",
  "-",
  "Ꞌ ",
  "N’",
  "Ñ\u{301}",
  "X\u{300}",
  "'\u{301}",
  "x",
]

type Sketches = List<(u8, Sketch)> where it.size <= 16

test "words share a heading just if they open alike, and a heading read as a word opens so too" (
  words: Sketches,
  choices: Convention,
) {
  convention = with_plain_letters(choices)
  var dictionary = Dictionary(convention)
  for (prefix, word) in words {
    add_lines(edit dictionary, parse_lines(prefixes[prefix % 10] + word.typed()))
  }

  book = book_of(dictionary)
  var headed = List<(Heading, Word)>()
  for section in book.sections {
    heading = heading_of(section, book.alphabet)
    expect not headed.any(it => it.0.text() == heading.text())
    for article in section.articles { headed.push((heading, article.entry.word(:agreed))) }
  }

  for (heading, word) in headed {
    spelling = if heading.name == "Signs only" { "" } else { heading.name }
    expect is_same_opening(word, Word { spelling }, convention)
    for (other_heading, other) in headed {
      expect (heading == other_heading) == is_same_opening(word, other, convention)
    }
  }
}
