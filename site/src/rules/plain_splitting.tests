// A plain way to split words, written from README.md. It shares no code with the real one, and
// doesn't ask Unicode either, since each character that it knows is described by hand.
import ./alphabet { Alphabet }
import ./convention { Convention }
import ./splitting { Kind, Word, split }

pub const tilde = '\u{303}'
pub const ogonek = '\u{328}'
pub const acute = '\u{301}'
pub const grave = '\u{300}'
const circumflex = '\u{302}'

pub data Character { typed: Text, base: Char, marks: List<Char> = [], is_capital: Bool = false }

const known: List<Character> = [
  Character { typed: "a", base: 'a' },
  Character { typed: "A", base: 'a', is_capital: true },
  Character { typed: "á", base: 'a', marks: [acute] },
  Character { typed: "a\u{301}", base: 'a', marks: [acute] },
  Character { typed: "à", base: 'a', marks: [grave] },
  Character { typed: "â", base: 'a', marks: [circumflex] },
  Character { typed: "ą", base: 'a', marks: [ogonek] },
  Character { typed: "ã", base: 'a', marks: [tilde] },
  Character { typed: "Ã", base: 'a', marks: [tilde], is_capital: true },
  Character { typed: "ã\u{301}", base: 'a', marks: [tilde, acute] },
  Character { typed: "á\u{303}", base: 'a', marks: [acute, tilde] },
  Character { typed: "á\u{300}", base: 'a', marks: [acute, grave] },
  Character { typed: "ɨ", base: 'ɨ' },
  Character { typed: "Ɨ\u{301}", base: 'ɨ', marks: [acute], is_capital: true },
  Character { typed: "n", base: 'n' },
  Character { typed: "N", base: 'n', is_capital: true },
  Character { typed: "ń", base: 'n', marks: [acute] },
  Character { typed: "ñ", base: 'n', marks: [tilde] },
  Character { typed: "ñ\u{301}", base: 'n', marks: [tilde, acute] },
  Character { typed: "Ñ\u{301}", base: 'n', marks: [tilde, acute], is_capital: true },
  Character { typed: "ñ\u{303}", base: 'n', marks: [tilde, tilde] },
  Character { typed: "'", base: '\'' },
  Character { typed: "’", base: '’' },
  Character { typed: "Ꞌ", base: 'ꞌ', is_capital: true },
  Character { typed: "'\u{301}", base: '\'', marks: [acute] },
  Character { typed: "-", base: '-' },
  Character { typed: " ", base: ' ' },
  Character { typed: "x", base: 'x' },
  Character { typed: "X", base: 'x', is_capital: true },
  Character { typed: "x\u{301}", base: 'x', marks: [acute] },
  Character { typed: "x\u{300}", base: 'x', marks: [grave] },
  Character { typed: "X\u{300}", base: 'x', marks: [grave], is_capital: true },
  Character { typed: "x\u{303}", base: 'x', marks: [tilde] },
  Character { typed: "x\u{302}", base: 'x', marks: [circumflex] },
  Character { typed: "ấ", base: 'a', marks: [circumflex, acute] },
  Character { typed: "á\u{302}", base: 'a', marks: [acute, circumflex] },
  Character { typed: "n\u{302}", base: 'n', marks: [circumflex] },
  Character { typed: "ñ\u{302}", base: 'n', marks: [tilde, circumflex] },
  Character { typed: "'\u{300}", base: '\'', marks: [grave] },
  Character { typed: "-\u{301}", base: '-', marks: [acute] },
  Character { typed: "-\u{300}", base: '-', marks: [grave] },
  Character { typed: " \u{301}", base: ' ', marks: [acute] },
]

fn characters_of(text: Str) -> List<Character> {
  if text.is_empty() { return [] }
  first = known.filter(it => text.starts_with(it.typed)).max_by(it => it.typed.size)
    else panic("the model doesn't know this character")
  [first] + characters_of(text[first.typed.size..])
}

// `letter` is the declared letter that `written` is a form of, or what remains of an undeclared
// character without its accents. It's empty for a glottal stop or a space.
pub data PlainPiece { written: List<Character>, kind: Kind, letter: List<Character> = [] }

// A word is cut at its breaks first, and each stretch is split by itself.
pub fn plain_split(word: Word, convention: Convention) -> List<PlainPiece> {
  letters = convention.letters.map(letter => characters_of(letter))
  var stretches: List<List<Character>> = [[]]
  for at, character in characters_of(word.spelling) {
    if word.breaks.has(at) { stretches.push([]) }
    stretches[stretches.size - 1].push(character)
  }

  stretches.flat_map(stretch => split_stretch(stretch, letters, convention))
}

fn split_stretch(
  rest: [Character],
  letters: [List<Character>],
  convention: Convention,
) -> List<PlainPiece> {
  if rest.is_empty() { return [] }
  var candidates = List<PlainPiece>()
  for rank, letter in letters {
    if letter.size > rest.size { continue }
    if every at, part in letter { is_form(rest[at], part, letters, convention) } {
      candidates.push(PlainPiece { written: rest[..letter.size], kind: :letter(rank), letter })
    }
  }

  candidates.sort_by(
    it => (-it.letter.size, -it.letter.sum(part => part.marks.size), is_restacked(it))
  )
  piece = candidates.first() else piece_alone(rest[0], letters, convention)
  [piece] + split_stretch(rest[piece.written.size..], letters, convention)
}

fn is_restacked(piece: PlainPiece) -> Bool {
  any at, part in piece.letter {
    places = piece.written[at].marks.filter_map(mark => part.marks.find(mark))
    places != places.sorted()
  }
}

// With its accents rubbed out, what's written has to be just what was declared.
fn is_form(
  written: Character,
  part: Character,
  letters: [List<Character>],
  convention: Convention,
) -> Bool {
  accents = accents_on(part.base, letters, convention).filter(mark => not part.marks.has(mark))
  are_stops = [written.base, part.base].all(base => convention.glottal_signs.has(base))
  (written.base == part.base or are_stops)
    and written.marks.filter(mark => not accents.has(mark)).sorted() == part.marks.sorted()
}

fn accents_on(base: Char, letters: [List<Character>], convention: Convention) -> List<Char> {
  (convention.nasal_marks + convention.tone_marks).filter(
    mark => not letters.any(it => it is [only] and only.base == base and only.marks == [mark])
  )
}

fn piece_alone(
  written: Character,
  letters: [List<Character>],
  convention: Convention,
) -> PlainPiece {
  kind = kind_alone(written, convention)
  if kind != :undeclared { return PlainPiece { written: [written], kind } }
  var remains = copy written
  if not (convention.glottal_signs + [' ', '-']).has(written.base) {
    remains.marks.retain(mark => not accents_on(written.base, letters, convention).has(mark))
  }

  PlainPiece { written: [written], kind, letter: [remains] }
}

fn kind_alone(character: Character, convention: Convention) -> Kind {
  if character.marks.is_empty() and convention.glottal_signs.has(character.base) { return :glottal }
  if character.typed is " " | "-" { :space } else { :undeclared }
}

fn expect_same_split(word: Word, convention: Convention) {
  expect split(word, Alphabet(convention)).map(piece => (piece.text(), piece.kind))
    == plain_split(word, convention)
      .map(piece => (piece.written.map(it => it.typed).join(""), piece.kind))
}

// These overlap in every way: by a prefix, by a mark of their own and by a glottal stop.
const rival_letters: List<Text> = [
  "a",
  "aa",
  "ã",
  "ãa",
  "aã",
  "ã\u{301}",
  "á\u{303}",
  "ɨ",
  "aɨ",
  "n",
  "ñ",
  "na",
  "n’",
  "'",
  "a'a",
  "a-n",
]

test "every two characters split as the plain model does" {
  letters = each("a aa n na ɨ", "aa ñ na n a n’ ã\u{301}", "ãa aã a aɨ '", "ã aa ãa a")
  convention = Convention { letters: letters.words().list().map(letter => Text(letter)) }
  for first in known {
    for second in known {
      expect_same_split(Word { spelling: first.typed + second.typed }, convention)
    }
  }
}

// Some way of writing a character's base, with whatever case and marks.
fn dressed(character: Character, choice: u8) -> Text {
  stops = Convention {}.glottal_signs
  forms = known.filter(
    it => it.base == character.base or (stops.has(it.base) and stops.has(character.base))
  )
  forms[Int(choice) % forms.size].typed
}

test "letters under capitals, accents and glottal signs split as the plain model does" (
  declared: List<u8>,
  syllables: List<(u8, u8, u8, u8)>,
  breaks: List<u8>,
  has_marks: Bool,
  has_stops: Bool,
) {
  var convention = Convention {
    letters: declared.map(at => rival_letters[Int(at) % rival_letters.size]),
  }

  if not has_marks { convention.tone_marks = [] }
  if not has_stops { convention.glottal_signs = [] }

  var spelling = ""
  for (letter, a, b, c) in syllables {
    for at, character in characters_of(rival_letters[Int(letter) % rival_letters.size]) {
      spelling.add(dressed(character, [a, b, c][at]))
    }
  }

  word = Word { spelling, breaks: breaks.map(at => Int(at) % 16) }
  expect_same_split(word, convention)
  expect_same_split(word, Convention { ..convention, letters: rival_letters })
}
