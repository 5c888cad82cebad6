// "How to find a word", for a reader who has only the book.
import unicode

import ../rules/alphabet { Alphabet }
import ../rules/book { Book }
import ../rules/convention { Accents, Convention }
import ../rules/glyphs { Shape }
import ../rules/weighing { Pass, Weight, is_backward, pass_for, passes, weigh }
import ./headings { is_hyphen_a_space, letter_name, signs_only }
import ./names { mark_name, pass_name }

pub const about_ties = "When two words have the same letters, the first of these that tells them "
  + "apart decides their order."

const about_affix_ties = "Affixes go by what was passed over. The bare word comes first, then one "
  + "with something passed over at its end, then at its start, and then at both."

pub data TieBreak { key pass: Pass, rule: Text }

// `opening` has the paragraphs that come before the ties, and `closing` follows them.
pub data Guide { opening: List<Text>, tie_breaks: List<TieBreak>, closing: Text }

// The marks of one kind. `pass` is the one that weighs them if they break ties.
data DeclaredMarks { pass: Pass, noun: Text, marks: List<Char>, counts_as: Accents }

pub fn guide_to(book: Book) -> Guide {
  alphabet = book.alphabet
  paragraphs = [about_alphabet(book), about_glottal(alphabet)]
    + declared_marks(alphabet.convention).map(kind => about_marks(kind, alphabet))
    + [about_two_marks(alphabet), about_affixes(book), about_spaces(book), about_undeclared(book)]

  Guide {
    opening: paragraphs.filter(sentences => not sentences.is_empty()).map(it => it.join(" ")),
    tie_breaks: passes(alphabet.convention).filter_map(pass => tie_break(pass, alphabet)),
    closing: about_equals(book).join(" "),
  }
}

fn in_prose(items: [Text], conjunction: Str) -> Text {
  if items.size < 2 { return items.join("") }
  "{items[..items.size - 1].join(", ")} {conjunction} {items[items.size - 1]}"
}

fn quoted(items: [Text], conjunction: Str) -> Text {
  in_prose(items.map(item => "‹{item}›"), conjunction)
}

fn letters_where(alphabet: Alphabet, test: fn([Shape]) -> Bool) -> List<Text> {
  var found = List<Text>()
  for rank, parts in alphabet.letters {
    if test(parts) { found.push(alphabet.convention.letters[rank]) }
  }

  found
}

fn about_alphabet(book: Book) -> List<Text> {
  letters = book.alphabet.convention.letters
  var sentences: List<Text> = [
    match letters.size {
      0 => "This dictionary has no alphabet yet."
      1 => "The alphabet has one letter: {letters[0]}."
      else => "The alphabet has {letters.size} letters, in this order: {letters.join(", ")}."
    },
  ]

  long = letters_where(book.alphabet, parts => parts.size > 1)
  if not long.is_empty() {
    each_of = if long.size == 1 { "" } else { "Each of " }
    sentences.push(
      "{each_of}{quoted(long, "and")} is a single letter, though it is written with several "
        + "characters."
    )
  }

  if book.has_article(it => it.shows_letters) {
    sentences.push(
      "Where such characters are separate letters, the word's letters follow it, with dots "
        + "between them."
    )
  }

  sentences.push("Words are compared letter by letter, from the start.")
  sentences.push("The first difference decides, and a word that ends first comes first.")
  sentences
}

// A sign or a mark that the alphabet writes in a letter only counts as part of that letter.
fn exception(what: Str, alphabet: Alphabet, is_written_in: fn(Shape) -> Bool) -> List<Text> {
  letters = letters_where(alphabet, parts => parts.any(part => is_written_in(part)))
  if letters.is_empty() { return [] }
  ["This does not apply to the {what} in {quoted(letters, "or")}, which is part of the letter."]
}

fn has_glottal_stop(alphabet: Alphabet) -> Bool {
  not alphabet.convention.glottal_signs.is_empty() and not alphabet.has_glottal_letter()
}

fn about_glottal(alphabet: Alphabet) -> List<Text> {
  declared = alphabet.convention.glottal_signs
  var signs = List<Text>()
  for sign in declared {
    if not signs.has("{sign}") { signs.push("{sign}") }
  }

  if not has_glottal_stop(alphabet) {
    letter = alphabet.convention.letters.first_where(it => signs.has(it)) else return []
    others = signs.filter(sign => sign != letter)
    if others.is_empty() { return [] }
    return ["The letter ‹{letter}› may also be written {quoted(others, "or")}."]
  }

  rule = match alphabet.convention.glottal {
    :first_letter => "counts as a letter, and comes before every letter of the alphabet"
    :last_letter => "counts as a letter, and comes after every letter of the alphabet"
    :tie_break => "is skipped at first, and only counts when two words have the same letters"
    :ignored => "is always skipped"
  }

  ["The glottal stop is written {quoted(signs, "or")}.", "It {rule}."]
    + exception("sign", alphabet, part => declared.has(part.base))
}

// The kinds that have any marks, the weightier first.
fn declared_marks(convention: Convention) -> List<DeclaredMarks> {
  kinds = convention.mark_kinds().map(kind => DeclaredMarks {
    pass: pass_for(kind),
    noun: "{kind.name} mark",
    marks: convention.marks(kind),
    counts_as: convention.counts_as(kind),
  })

  kinds.filter(kind => not kind.marks.is_empty())
}

// A mark is shown on a vowel of the alphabet, unless that would look like another of its letters.
fn on_a_vowel(mark: Char, alphabet: Alphabet) -> Text {
  base = ['a', 'e', 'i', 'o', 'u'].first_where(
    vowel => alphabet.letters.has([Shape { base: vowel, marks: [] }])
      and not alphabet.letters.any(
        parts => parts is [only] and only.base == vowel and not only.marks.is_empty()
      )
  )

  unicode.nfc("{base else '◌'}{mark}")
}

fn DeclaredMarks.names(self, alphabet: Alphabet) -> List<Text> {
  @marks.map(mark => {
    name = mark_name(mark)
    "the {if name.starts_with("◌") { "mark" } else { name }} ({on_a_vowel(mark, alphabet)})"
  })
}

fn DeclaredMarks.order(self, alphabet: Alphabet) -> Text {
  "letter with no {@noun} comes first, then one with {@names(alphabet).join(", then one with ")}."
}

fn about_marks(kind: DeclaredMarks, alphabet: Alphabet) -> List<Text> {
  names = in_prose(kind.names(alphabet), "and")
  naming = if kind.marks.size == 1 { "{kind.noun} is" } else { "{kind.noun}s are" }
  rule = match kind.counts_as {
    :tie_break => "is skipped at first, and only counts when two words have the same letters."
    :own_letter =>
      "makes a new letter, which comes after the plain letter and before the next one. "
        + "The {kind.order(alphabet)}"
    :ignored => "makes no difference to the order."
  }

  ["The {naming} {names}.", "A {kind.noun} {rule}"]
    + exception("mark", alphabet, part => part.marks.any(mark => kind.marks.has(mark)))
}

fn about_two_marks(alphabet: Alphabet) -> List<Text> {
  kinds = declared_marks(alphabet.convention).filter(kind => kind.counts_as == :own_letter)
  [heavy, light] = kinds else return []
  (early, late) = (on_a_vowel(light.marks[0], alphabet), on_a_vowel(heavy.marks[0], alphabet))
  [
    "Among these new letters, {heavy.noun}s count before {light.noun}s, "
      + "so ‹{early}› comes before ‹{late}›.",
  ]
}

fn space_or_hyphen(alphabet: Alphabet) -> Text {
  if is_hyphen_a_space(alphabet) { "space or a hyphen" } else { "space" }
}

fn about_affixes(book: Book) -> List<Text> {
  alphabet = book.alphabet
  if alphabet.convention.affixes == :as_written { return [] }
  var sentences: List<Text> = [
    "A word is filed from its first letter to its last, even if it is a prefix or a suffix.",
    "A {space_or_hyphen(alphabet)} before the first or after the last is passed over, and only "
      + "counts when nothing else tells two words apart.",
  ]

  var like_letters = List<Text>()
  if has_glottal_stop(alphabet) { like_letters.push("a glottal stop") }
  if book.has_article(it => it.reading.pieces.any(piece => piece.kind == :undeclared)) {
    like_letters.push("a character that is not in the alphabet")
  }

  if not like_letters.is_empty() {
    sentences.push("Here {in_prose(like_letters, "or")} is taken for a letter.")
  }

  if book.has_article(it => it.reading.pieces.all(piece => piece.kind == :space)) {
    sentences.push("Nothing is passed over in a word that has no letter.")
  }

  sentences
}

fn about_spaces(book: Book) -> List<Text> {
  alphabet = book.alphabet
  rule = match alphabet.convention.spaces {
    :before_letters => "comes before every letter"
    :ignored => "is always skipped"
  }

  start = if alphabet.convention.affixes == :as_written { "A" } else { "Anywhere else, a" }
  var sentences: List<Text> = ["{start} {space_or_hyphen(alphabet)} {rule}."]
  if is_hyphen_a_space(alphabet) {
    sentences += exception("hyphen", alphabet, part => part.base == '-')
  }

  if book.sections.any(section => section.opening is none) {
    sentences.push("A word that has only skipped signs is at the very start, under “{signs_only}”.")
  }

  sentences
}

fn about_undeclared(book: Book) -> List<Text> {
  var found = Map<Weight, Text>()
  for section in book.sections {
    for article in section.articles {
      pieces = article.reading.pieces.filter(piece => piece.kind == :undeclared)
      for weighed in weigh(pieces, :letters, book.alphabet) {
        if found.has(weighed.weight) { continue }
        found[weighed.weight] = letter_name(pieces[weighed.piece], book.alphabet)
      }
    }
  }

  names = found.keys().sorted().filter_map(weight => found.get(weight))
  match names.size {
    0 => []
    1 => [
      "The character {quoted(names, "and")} is used in this book, but is not in the alphabet.",
      "It comes after every letter.",
    ]
    else => [
      "The characters {quoted(names, "and")} are used in this book, but are not in the alphabet.",
      "They come after every letter, in that order.",
    ]
  }
}

// A pass that has nothing to weigh can never break a tie, so it isn't mentioned.
fn tie_break(pass: Pass, alphabet: Alphabet) -> TieBreak? {
  convention = alphabet.convention
  first_difference = match pass {
    :letters => return none
    :nasal | :tone =>
      (try declared_marks(convention).first_where(it => it.pass == pass)).order(alphabet)
    :glottal if not has_glottal_stop(alphabet) => return none
    :glottal => "word with no glottal stop there comes first."
    :capitals if convention.capitals == :small_first => "small letter comes before a capital."
    :capitals => "capital comes before a small letter."
    :affixes => return TieBreak { pass, rule: about_affix_ties }
  }

  end = if is_backward(pass, convention) { "end" } else { "start" }
  TieBreak {
    pass,
    rule: "{pass_name(pass)} are read from the {end} of the word. "
      + "At the first difference, a {first_difference}",
  }
}

fn about_equals(book: Book) -> List<Text> {
  var sentences: List<Text> = [
    "Words that none of these can tell apart are in the order that they were added.",
  ]
  if book.has_article(it => it.number is not none) {
    sentences.push("Entries with the same spelling have small numbers after them.")
  }

  sentences
}
