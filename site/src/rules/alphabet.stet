// Says whether a declared letter is written at some place in a word.
import ./convention { Convention }
import ./glyphs { Glyph, Shape, glyphs_of }

// A convention, with its letters taken apart once so that many words can be matched against them.
pub type Alphabet { pub readonly convention: Convention, pub readonly letters: List<List<Shape>> }
  // Wherever a letter has a glottal stop, it has the first of the signs.
  claim every letter in @letters {
    every part in letter { is_usual(part.base, @convention) }
  }

spec fn is_usual(base: Char, convention: Convention) -> Bool {
  not convention.glottal_signs.has(base) or convention.glottal_signs.first() == base
}

pub fn Alphabet.new(convention: Convention) -> Alphabet {
  // The letters are the committee's, each at its own rank and with its own bases and marks.
  claim result.convention == convention and result.letters.size == convention.letters.size
  claim every rank, letter in convention.letters {
    is_taken_apart(result.letters[rank], glyphs_of(letter), convention)
  }

  Alphabet { convention, letters: convention.letters.map(letter => shapes_of(letter, convention)) }
}

pub spec fn is_taken_apart(parts: [Shape], glyphs: [Glyph], convention: Convention) -> Bool {
  parts.size == glyphs.size and every at, part in parts {
    is_same_base(glyphs[at].shape.base, part.base, convention)
      and part.marks == glyphs[at].shape.marks
  }
}

pub spec fn is_same_base(a: Char, b: Char, convention: Convention) -> Bool {
  a == b or (convention.glottal_signs.has(a) and convention.glottal_signs.has(b))
}

pub fn shapes_of(letter: Str, convention: Convention) -> List<Shape> {
  glyphs_of(letter).map(glyph => Shape {
    base: usual_base(glyph.shape.base, convention),
    marks: glyph.shape.marks,
  })
}

// Every way of writing the glottal stop stands for the first, so k’ is the same letter as k'.
fn usual_base(base: Char, convention: Convention) -> Char {
  if convention.glottal_signs.has(base) { convention.glottal_signs[0] } else { base }
}

// Whether the glottal stop has been given a place among the letters.
pub fn Alphabet.has_glottal_letter(self) -> Bool {
  @convention.glottal_signs.any(base => @letters.has([Shape { base, marks: [] }]))
}

// Whether the letter of this rank is written in `glyphs`, starting at `start`.
pub fn Alphabet.is_written(self, rank: Size, glyphs: [Glyph], start: Size) -> Bool {
  // No declared letter is missed, and none is seen where it isn't.
  claim result == @is_spelled(rank, glyphs, start)

  // Nothing that's undeclared can hide inside a letter, whether it's a base or a mark.
  claim if result {
    start + @letters[rank].size <= glyphs.size and every offset, part in @letters[rank] {
      @is_accounted_for(glyphs[start + offset].shape, part)
    }
  }

  letter = @letters[rank]
  if letter.is_empty() or letter.size > glyphs.size - start { return false }
  for offset, part in letter {
    if not @stands_for(glyphs[start + offset].shape, part) { return false }
  }

  true
}

// What it means for a letter to be written at a place. This calls none of the code that it judges.
pub spec fn Alphabet.is_spelled(self, rank: Int, glyphs: [Glyph], start: Int) -> Bool {
  letter = @letters[rank]
  letter.size > 0
    and start + letter.size <= glyphs.size
    and every offset, part in letter { @is_form_of(glyphs[start + offset].shape, part) }
}

pub spec fn Alphabet.is_form_of(self, written: Shape, part: Shape) -> Bool {
  has_own_marks = every mark in part.marks {
    written.marks.count(other => other == mark) == part.marks.count(other => other == mark)
  }

  // Any other mark is a declared accent, and doesn't make this base into another letter.
  has_only_accents_besides = every mark in written.marks {
    part.marks.has(mark)
      or ((@convention.nasal_marks.has(mark) or @convention.tone_marks.has(mark))
        and not @letters.has([Shape { base: part.base, marks: [mark] }]))
  }

  is_same_base(written.base, part.base, @convention) and has_own_marks and has_only_accents_besides
}

pub spec fn Alphabet.is_accounted_for(self, written: Shape, part: Shape) -> Bool {
  signs = @convention.glottal_signs
  (written.base == part.base or (signs.has(written.base) and signs.has(part.base)))
    and every mark in written.marks {
      part.marks.has(mark) or @convention.nasal_marks.has(mark) or @convention.tone_marks.has(mark)
    }
}

// Its base or one of its marks wasn't declared in any way.
pub spec fn Alphabet.is_stranger(self, shape: Shape) -> Bool {
  has_known_base = shape.base is ' ' | '-'
    or @convention.glottal_signs.has(shape.base)
    or any letter in @letters {
      any part in letter { part.base == shape.base }
    }

  has_known_marks = every mark in shape.marks {
    @convention.nasal_marks.has(mark)
      or @convention.tone_marks.has(mark)
      or any letter in @letters {
        any part in letter { part.marks.has(mark) }
      }
  }

  not (has_known_base and has_known_marks)
}

// What remains of an undeclared character without its accents. A glottal sign, a space or a hyphen
// takes no accent, so one that has a mark is undeclared as a whole.
pub fn Alphabet.bare(self, shape: Shape) -> Shape {
  if @convention.glottal_signs.has(shape.base) or shape.base is ' ' | '-' { return shape }
  Shape { base: shape.base, marks: shape.marks.filter(mark => not @is_accent(mark, shape.base)) }
}

// A written glyph needs all the marks of the letter's own, and may have accents besides.
fn Alphabet.stands_for(self, written: Shape, part: Shape) -> Bool {
  claim if is_usual(part.base, @convention) { result == @is_form_of(written, part) }

  usual_base(written.base, @convention) == part.base
    and part.marks.all(mark => written.count(mark) == part.count(mark))
    and written.marks.all(mark => part.marks.has(mark) or @is_accent(mark, part.base))
}

// If ñ is a letter, a tilde on n is never a nasal mark, so ñg isn't read as a nasal ng.
fn Alphabet.is_accent(self, mark: Char, base: Char) -> Bool {
  @convention.has_mark(mark) and not @letters.has([Shape { base, marks: [mark] }])
}
