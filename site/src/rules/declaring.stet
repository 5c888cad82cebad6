// Reads an alphabet and its marks as a committee types them.
import unicode

import ./alphabet { shapes_of }
import ./convention { Convention }
import ./glyphs { glyphs_of, is_mark, small_form }
import ./notation { break_sign }

// Marks are written on a letter, as in "á à", since few keyboards can type one alone.
pub data Declaration { letters: Text, nasal: Text, tone: Text, glottal: Text }

pub data Refusal { reason: Text }

pub fn declaration_of(convention: Convention) -> Declaration {
  Declaration {
    letters: convention.letters.join(" "),
    nasal: write_marks(convention.nasal_marks),
    tone: write_marks(convention.tone_marks),
    glottal: convention.glottal_signs.map(sign => "{sign}").join(" "),
  }
}

fn write_marks(marks: [Char]) -> Text { marks.map(mark => unicode.nfc("a{mark}")).join(" ") }

pub fn Declaration.applied_to(self, convention: Convention) -> Convention {
  declared = Convention {
    ..convention,
    letters: items(@letters).map(letter => small_form(letter)),
    nasal_marks: items(@nasal).map(item => read_mark(item)),
    tone_marks: items(@tone).map(item => read_mark(item)),
    glottal_signs: items(@glottal).map(item => read_sign(item)),
  }

  check_letters(declared)
  check_marks(declared.nasal_marks + declared.tone_marks)
  declared
}

fn items(text: Str) -> List<Text> {
  var found = List<Text>()
  for item in unicode.split_where(text, character => character.is_space() or character == ',') {
    if not item.is_empty() { found.push(item) }
  }

  found
}

fn read_mark(item: Str) -> Char {
  if glyphs_of(item) is [glyph] and glyph.shape.marks is [mark] and is_mark(mark) { return mark }
  fail Refusal { reason: "‹{item}› should be one letter with one mark on it, such as á." }
}

fn read_sign(item: Str) -> Char {
  check_no_break(item)
  if glyphs_of(item) is [glyph] and glyph.shape.marks.is_empty() { return glyph.shape.base }
  fail Refusal {
    reason: "‹{item}› should be a single sign with no mark. Put spaces between signs.",
  }
}

fn check_letters(convention: Convention) {
  shapes = convention.letters.map(letter => shapes_of(letter, convention))
  for rank, letter in convention.letters {
    check_no_break(letter)
    if is_mark(shapes[rank][0].base) {
      fail Refusal { reason: "‹◌{letter}› begins with a mark that isn't on any letter." }
    }

    if shapes[..rank].has(shapes[rank]) {
      fail Refusal { reason: "‹{letter}› is in the alphabet twice. Its capital needn't be listed." }
    }
  }
}

fn check_no_break(item: Str) {
  if item.contains(break_sign) {
    fail Refusal { reason: "‹{item}› can't be declared, since {break_sign} marks a break." }
  }
}

fn check_marks(marks: [Char]) {
  for at, mark in marks {
    if marks[..at].has(mark) {
      fail Refusal { reason: "The mark on ‹{write_marks([mark])}› is listed twice." }
    }
  }
}
