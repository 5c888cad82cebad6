// Says whether a declared letter is written at some place in a word.
import ./convention { Convention }
import ./glyphs { Glyph, Shape, glyphs_of }

// A convention, with its letters taken apart once so that many words can be matched against them.
pub type Alphabet { pub readonly convention: Convention, pub readonly letters: List<List<Shape>> }

pub fn Alphabet.new(convention: Convention) -> Alphabet {
  Alphabet { convention, letters: convention.letters.map(letter => shapes_of(letter, convention)) }
}

pub fn shapes_of(letter: Str, convention: Convention) -> List<Shape> {
  glyphs_of(letter).map(glyph => Shape {
    base: usual_base(glyph.shape.base, convention),
    marks: glyph.shape.marks,
  })
}

// Every way of writing the glottal stop stands for the first, so k’ is the same letter as k'.
fn usual_base(base: Char, convention: Convention) -> Char {
  if convention.glottal_signs.has(base) { convention.glottal_signs[0] } else { base }
}

// Whether the glottal stop has been given a place among the letters.
pub fn Alphabet.has_glottal_letter(self) -> Bool {
  @convention.glottal_signs.any(base => @letters.has([Shape { base, marks: [] }]))
}

// Whether the letter of this rank is written in `glyphs`, starting at `start`.
pub fn Alphabet.is_written(self, rank: Size, glyphs: [Glyph], start: Size) -> Bool {
  // Nothing that's undeclared can hide inside a letter, whether it's a base or a mark.
  claim if result {
    start + @letters[rank].size <= glyphs.size and every offset, part in @letters[rank] {
      @is_accounted_for(glyphs[start + offset].shape, part)
    }
  }

  letter = @letters[rank]
  if letter.is_empty() or letter.size > glyphs.size - start { return false }
  for offset, part in letter {
    if not @stands_for(glyphs[start + offset].shape, part) { return false }
  }

  true
}

pub spec fn Alphabet.is_accounted_for(self, written: Shape, part: Shape) -> Bool {
  signs = @convention.glottal_signs
  (written.base == part.base or (signs.has(written.base) and signs.has(part.base)))
    and every mark in written.marks {
      part.marks.has(mark) or @convention.nasal_marks.has(mark) or @convention.tone_marks.has(mark)
    }
}

// A written glyph needs all the marks of the letter's own, and may have accents besides.
fn Alphabet.stands_for(self, written: Shape, part: Shape) -> Bool {
  usual_base(written.base, @convention) == part.base
    and part.marks.all(mark => written.count(mark) == part.count(mark))
    and written.marks.all(mark => part.marks.has(mark) or @is_accent(mark, part.base))
}

// If ñ is a letter, a tilde on n is never a nasal mark, so ñg isn't read as a nasal ng.
fn Alphabet.is_accent(self, mark: Char, base: Char) -> Bool {
  @convention.has_mark(mark) and not @letters.has([Shape { base, marks: [mark] }])
}
