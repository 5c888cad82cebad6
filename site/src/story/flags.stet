// Gathers the characters that aren't declared, and the ways in which each could be.

import ../rules/alphabet { Alphabet }
import ../rules/convention { Convention }
import ../rules/declaring { declaration_of }
import ../rules/glyphs { glyphs_of, small_form }
import ../rules/listing { Row }
import ../rules/splitting { Word, split }

// `words` is the number of entries that have the character.
pub data Flag { key character: Text, words: Int }

pub fn flags(rows: [Row]) -> List<Flag> {
  var counts = Map<Text, Int>()
  for row in rows {
    var characters = Set<Text>()
    for piece in row.reading.pieces {
      if piece.kind == :undeclared { characters.add(small_form(piece.text())) }
    }

    for character in characters { counts.get_or_insert(character, 0) += 1 }
  }

  counts.map((character, words) => Flag { character, words })
}

pub table Remedy | label: Str {
  letter         | "a letter"
  tone           | "a tone mark"
  nasal          | "a nasal mark"
  glottal        | "a glottal stop"
}

// Returns none unless declaring the character in this way would really clear its flag.
pub fn Remedy.applied_to(self, character: Str, convention: Convention) -> Convention? {
  // A stray f is hardly a glottal stop. The alphabet's form still takes any sign for one.
  if self == :glottal and character.bytes is ['a'..='z'] { return none }

  marks = glyphs_of(character).flat_map(glyph => glyph.shape.marks)
  new_marks = marks.filter(mark => not convention.has_mark(mark)).map(mark => " a{mark}").join("")

  var declaration = declaration_of(convention)
  match self {
    :letter => declaration.letters += " {character}"
    :tone => declaration.tone += new_marks
    :nasal => declaration.nasal += new_marks
    :glottal => declaration.glottal += " {character}"
  }

  declared = declaration.applied_to(convention) catch _ { return none }
  pieces = split(Word { spelling: character }, Alphabet(declared))
  if pieces.any(piece => piece.kind == :undeclared) { none } else { declared }
}
