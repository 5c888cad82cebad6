import unicode

import ../fixtures { dictionary_of, with_letters, with_usual_marks }
import ../rules/adding { add_lines }
import ../rules/book { book_of }
import ../rules/convention { Glottal }
import ../rules/declaring { Declaration }
import ../rules/dictionary { Dictionary }
import ../rules/lines { parse_lines }
import ../rules/plain_order { with_plain_letters }
import ../rules/sample { sample }
import ./headings { heading_of }

fn guide_of(letters: Str, lines: Str = "", choices: Convention = Convention {}) -> Guide {
  guide_to(book_of(dictionary_of(lines, convention: with_letters(letters, choices: choices))))
}

fn Guide.says(self, words: Str) -> Bool {
  (@opening + @tie_breaks.map(it => it.rule) + [@closing]).any(text => text.contains(words))
}

fn Guide.passes(self) -> List<Pass> { @tie_breaks.map(it => it.pass) }

test "the sample's guide" {
  guide = guide_to(book_of(sample()))
  expect guide.opening == [
    "The alphabet has 21 letters, in this order: a, ch, e, h, i, ɨ, k, m, n, ñ, ng, o, p, r, s, "
      + "sh, t, ts, u, w, y. Each of ‹ch›, ‹ng›, ‹sh› and ‹ts› is a single letter, though it is "
      + "written with several characters. Where such characters are separate letters, the word's "
      + "letters follow it, with dots between them. Words are compared letter by letter, from the "
      + "start. The first difference decides, and a word that ends first comes first.",
    "The glottal stop is written ‹'›, ‹’›, ‹ʼ› or ‹ꞌ›. It is skipped at first, and only counts "
      + "when two words have the same letters.",
    "The nasal mark is the tilde (ã). A nasal mark is skipped at first, and only counts when two "
      + "words have the same letters. This does not apply to the mark in ‹ñ›, which is part of the "
      + "letter.",
    "The tone marks are the acute (á) and the grave (à). A tone mark is skipped at first, and only "
      + "counts when two words have the same letters.",
    "A space or a hyphen comes before every letter.",
    "The characters ‹ê› and ‹f› are used in this book, but are not in the alphabet. They come "
      + "after every letter, in that order.",
  ]

  expect guide.tie_breaks.map(it => it.rule) == [
    "Nasal marks are read from the start of the word. At the first difference, a letter with no "
      + "nasal mark comes first, then one with the tilde (ã).",
    "Tone marks are read from the start of the word. At the first difference, a letter with no "
      + "tone mark comes first, then one with the acute (á), then one with the grave (à).",
    "Glottal stops are read from the start of the word. At the first difference, a word with no "
      + "glottal stop there comes first.",
    "Capitals are read from the start of the word. At the first difference, a small letter comes "
      + "before a capital.",
  ]
}

test "each choice is said just when it's made" (drawn: Convention) {
  choices = with_usual_marks(drawn)
  guide = guide_of("a", choices: choices)
  expect guide.passes() == passes(choices)[1..]
  expect guide.says("before every letter of the alphabet") == (choices.glottal == :first_letter)
  expect guide.says("after every letter of the alphabet") == (choices.glottal == :last_letter)
  expect guide.says("It is skipped at first") == (choices.glottal == :tie_break)
  expect guide.says("It is always skipped") == (choices.glottal == :ignored)
  for (noun, choice) in [("asal mark", choices.nasal), ("one mark", choices.tone)] {
    expect guide.says("{noun} is skipped at first") == (choice == :tie_break)
    expect guide.says("{noun} makes a new letter") == (choice == :own_letter)
    expect guide.says("{noun} makes no difference") == (choice == :ignored)
    expect guide.says("{noun}s are read from the end")
      == (choice == :tie_break and choices.direction == :from_end)
  }

  are_letters = choices.nasal == :own_letter and choices.tone == :own_letter
  expect guide.says("‹á› comes before ‹ã›") == (are_letters and choices.mark_order == :nasal_first)
  expect guide.says("‹ã› comes before ‹á›") == (are_letters and choices.mark_order == :tone_first)
  expect guide.says("hyphen is always skipped") == (choices.spaces == :ignored)
  expect guide.says("hyphen comes before every letter") == (choices.spaces == :before_letters)
  for words in ["passed over", "first letter to its last", "Anywhere else", "Affixes"] {
    expect guide.says(words) == (choices.affixes == :by_letters)
  }

  expect guide.says("a capital comes before") == (choices.capitals == :capital_first)
  expect guide.says("Capitals are read from the start")
    and not guide.says("stops are read from the end")
}

test "what hasn't been declared, or isn't in the book, is left out" {
  bare = Convention { nasal_marks: [], tone_marks: [], glottal_signs: [], nasal: each(Accents.all) }
  guide = guide_of("a m", lines: "ma\nm|aa", choices: bare)
  expect guide.passes() == [Pass.capitals]
  for words in ["mark", "lottal", "several", "dots", "not in the alphabet", "numbers", "Signs"] {
    expect not guide.says(words)
  }

  expect guide_of("").says("no alphabet yet") and guide_of("a").says("has one letter: a.")
  expect guide_of("a", lines: "a = 1\na = 2").says("small numbers")
  expect guide_of("a", lines: "'").says("under “Signs only”")
}

test "a glottal sign that's in the alphabet is just a letter" {
  guide = guide_of("a i ’ k r u", choices: Convention { glottal: each(Glottal.all) })
  expect not guide.says("lottal") and guide.passes() == [Pass.nasal, Pass.tone, Pass.capitals]
  expect guide.says("The letter ‹’› may also be written ‹'›, ‹ʼ› or ‹ꞌ›.")
}

test "a sign or a mark that's part of a letter is excepted" {
  guide = guide_of("a ã e k’ a-a ɨ\u{308}")
  expect guide.says("the sign in ‹k’›, which") and guide.says("the hyphen in ‹a-a›, which")
  expect guide.says("the tilde (ẽ)") and guide.says("the mark in ‹ã›, which")
  expect guide.says("Each of ‹k’› and ‹a-a› is a single letter")
  expect guide_of("a -").says("A space comes before") and not guide_of("a -").says("hyphen")
}

test "marks are given in their declared order, even if they have no name" {
  choices = Convention {
    tone_marks: ['\u{307}', '\u{300}'],
    tone: each(Accents.tie_break, Accents.own_letter),
  }

  expect guide_of("a", choices: choices).says("the mark (ȧ), then one with the grave (à).")
}

test "undeclared characters are named once each, as their headings would be" {
  words = "aXo\nóa\nax"
  expect guide_of("a", lines: words).says("The characters ‹o› and ‹x› are")
  expect guide_of("a o", lines: words).says("The character ‹x› is")
  expect guide_of("a", lines: words, choices: Convention { tone: :own_letter })
    .says("‹o›, ‹ó› and ‹x›")
}

test "the reader is told how affixes are filed, as far as it's true of this book" {
  by_letters = Convention { affixes: :by_letters }
  guide = guide_of("a", lines: "-a\n-x\n-", choices: by_letters)
  expect guide.opening[4..6] == [
    "A word is filed from its first letter to its last, even if it is a prefix or a suffix. A space "
      + "or a hyphen before the first or after the last is passed over, and only counts when "
      + "nothing else tells two words apart. Here a glottal stop or a character that is not in the "
      + "alphabet is taken for a letter. Nothing is passed over in a word that has no letter.",
    "Anywhere else, a space or a hyphen comes before every letter.",
  ]

  expect guide.tie_breaks.last()?.rule
    == "Affixes go by what was passed over. The bare word comes first, then one with something "
      + "passed over at its end, then at its start, and then at both."

  expect guide_of("a", lines: "-a", choices: by_letters).says("Here a glottal stop is taken for")
  for words in ["hyphen", "Here", "no letter"] {
    expect not guide_of("a ' -", lines: "-a\n-", choices: by_letters).says(words)
  }
}

type Few = List<Text> where it.size <= 6

// The proofs only cover calls that return, so this looks for one that doesn't.
test "any words under any alphabet that the form accepts make a book" (
  typed: Few,
  letters: Few,
  signs: List<Char>,
  choices: Convention,
) {
  set_time_limit(120s)
  glottal = signs[..min(signs.size, 2)].map(sign => "{sign}").join(" ")
  declaration = Declaration { letters: letters.join(" "), nasal: "ã", tone: "á à", glottal }
  convention = declaration.applied_to(choices) catch _ { with_plain_letters(choices) }
  var dictionary = Dictionary(convention)
  for text in typed + letters + [glottal] {
    add_lines(edit dictionary, parse_lines("{text}\n{unicode.upper(text)}"))
    for character in text.first_bytes(8).chars {
      add_lines(
        edit dictionary,
        parse_lines("{character}\n{character}\u{301}\n{character}\u{303}\n{character}'"),
      )
    }
  }

  book = book_of(dictionary)
  guide = guide_to(book)
  for example in book.examples { expect guide.passes().has(example.pass) }

  headings = book.sections.map(section => heading_of(section, book.alphabet).text())
  expect Set.of(headings).size == headings.size
}
