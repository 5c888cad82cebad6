// Gathers the characters that aren't declared, and the ways in which each could be.

import ../rules/alphabet { Alphabet }
import ../rules/convention { Convention }
import ../rules/declaring { declaration_of }
import ../rules/glyphs { glyphs_of, small_form }
import ../rules/listing { Row }
import ../rules/splitting { Piece, Word, split }

// `words` is the number of entries that have the character, with or without accents.
pub data Flag { key character: Text, words: Int }

pub fn flags(rows: [Row], alphabet: Alphabet) -> List<Flag> {
  // Each undeclared piece of each row has a flag.
  claim every row in rows {
    every piece in row.reading.pieces {
      if piece.kind == :undeclared {
        any flag in result { flag.character == flagged_as(piece, alphabet) }
      }
    }
  }

  var counts = Map<Text, Int>()
  for done, row in rows {
    invariant every earlier in rows[..done] {
      every piece in earlier.reading.pieces {
        if piece.kind == :undeclared { counts.has(flagged_as(piece, alphabet)) }
      }
    }

    var characters = Set<Text>()
    for at, piece in row.reading.pieces {
      invariant every earlier in row.reading.pieces[..at] {
        if earlier.kind == :undeclared { characters.has(flagged_as(earlier, alphabet)) }
      }

      if piece.kind == :undeclared { characters.add(flagged_as(piece, alphabet)) }
    }

    spec before = counts
    for character in characters {
      invariant every known, _ in before { counts.has(known) }
      invariant every found in characters { _rest.has(found) or counts.has(found) }

      counts.get_or_insert(character, 0) += 1
    }
  }

  counts.map((character, words) => Flag { character, words })
}

// Accents are left off, so that declaring the character doesn't make them part of a letter.
pub fn flagged_as(piece: Piece, alphabet: Alphabet) -> Text {
  small_form(piece.glyphs.map(glyph => alphabet.bare(glyph.shape).text()).join(""))
}

pub table Remedy | label: Str {
  letter         | "a letter"
  tone           | "a tone mark"
  nasal          | "a nasal mark"
  glottal        | "a glottal stop"
}

// Returns none unless declaring the character in this way would really clear its flag.
pub fn Remedy.applied_to(self, character: Str, convention: Convention) -> Convention? {
  // A stray f is hardly a glottal stop. The alphabet's form still takes any sign for one.
  if self == :glottal and character.bytes is ['a'..='z'] { return none }

  marks = glyphs_of(character).flat_map(glyph => glyph.shape.marks)
  new_marks = marks.filter(mark => not convention.has_mark(mark)).map(mark => " a{mark}").join("")

  var declaration = declaration_of(convention)
  match self {
    :letter => declaration.letters += " {character}"
    :tone => declaration.tone += new_marks
    :nasal => declaration.nasal += new_marks
    :glottal => declaration.glottal += " {character}"
  }

  declared = declaration.applied_to(convention) catch _ { return none }
  pieces = split(Word { spelling: character }, Alphabet(declared))
  if pieces.any(piece => piece.kind == :undeclared) { none } else { declared }
}
