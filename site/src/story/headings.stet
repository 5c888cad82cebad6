// What the book writes above each run of words.
import unicode

import ../rules/alphabet { Alphabet }
import ../rules/book { Section }
import ../rules/glyphs { Shape, glyphs_of, is_mark }
import ../rules/splitting { Piece, Word, split }
import ../rules/weighing { accents, own_letter_marks, weigh }
import ./names { visible }

pub const signs_only = "Signs only"
pub const undeclared_note = "not in the alphabet"

pub data Heading { name: Text, is_undeclared: Bool = false }

pub fn Heading.text(self) -> Text {
  if @is_undeclared { "{@name}, {undeclared_note}" } else { @name }
}

pub fn heading_of(section: Section, alphabet: Alphabet) -> Heading {
  pieces = section.articles[0].reading.pieces
  first = weigh(pieces, :letters, alphabet).first() else return Heading { name: signs_only }
  piece = pieces[first.piece]
  Heading { name: letter_name(piece, alphabet), is_undeclared: piece.kind == :undeclared }
}

// Writes all that the pass for letters sees in a piece, and nothing else.
pub fn letter_name(piece: Piece, alphabet: Alphabet) -> Text {
  match piece.kind {
    :glottal => "{alphabet.convention.glottal_signs[0]}"
    // A hyphen that's declared as a letter or a glottal stop has that heading to itself.
    :space => if is_hyphen_a_space(alphabet) { "-" } else { "Space" }
    :letter(rank) => {
      bases = glyphs_of(alphabet.convention.letters[rank]).map(glyph => glyph.shape.base)
      if has_letter_making_mark(piece, alphabet) {
        with_counted_marks(bases, piece, alphabet)
      } else {
        alphabet.convention.letters[rank]
      }
    }
    :undeclared => {
      base = piece.glyphs[0].shape.base
      shown = visible(with_counted_marks([base], piece, alphabet))

      // These are shown on a ◌ or as a ␣, and another word may begin with that very sign.
      if is_mark(base) or base == ' ' { "{shown} alone" } else { shown }
    }
  }
}

pub fn is_hyphen_a_space(alphabet: Alphabet) -> Bool {
  split(Word { spelling: "-" }, alphabet)[0].kind == :space
}

fn makes_letters(mark: Char, alphabet: Alphabet) -> Bool {
  own_letter_marks(alphabet.convention).any(kind => kind.has(mark))
}

fn has_letter_making_mark(piece: Piece, alphabet: Alphabet) -> Bool {
  accents(piece, alphabet).any(marks => marks.any(mark => makes_letters(mark, alphabet)))
}

// The marks stay stacked as they're written, since that can tell one letter from another.
fn with_counted_marks(bases: [Char], piece: Piece, alphabet: Alphabet) -> Text {
  var text = ""
  for at, added in accents(piece, alphabet) {
    written = piece.glyphs[at].shape.marks
    marks = written.filter(mark => not added.has(mark) or makes_letters(mark, alphabet))
    text.add(Shape { base: bases[at], marks }.text())
  }

  unicode.nfc(text)
}
