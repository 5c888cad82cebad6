// What each pass should weigh, and how heavily. The claims in weighing.stet are stated by these
// functions, which call none of the code that they judge.
import ./alphabet { Alphabet }
import ./convention { Accents, Convention, Direction }
import ./glyphs { Shape }
import ./splitting { Kind, Piece }
import ./weighing { Pass }

pub spec fn due_passes(convention: Convention) -> [Pass] {
  nasal = if convention.nasal == :tie_break { [Pass.nasal] } else { [] }
  tone = if convention.tone == :tie_break { [Pass.tone] } else { [] }
  marks = if convention.mark_order == :nasal_first { nasal + tone } else { tone + nasal }
  glottal = if convention.glottal == :tie_break { [Pass.glottal] } else { [] }
  affixes = if convention.affixes == :by_letters { [Pass.affixes] } else { [] }
  [Pass.letters] + marks + glottal + [Pass.capitals] + affixes
}

pub spec fn due_weights(pieces: [Piece], pass: Pass, alphabet: Alphabet) -> [List<Int>] {
  due_positions(pieces, pass, alphabet.convention).map(at => due_weight(pieces[at], pass, alphabet))
}

pub spec fn is_skipped(kind: Kind, pass: Pass, convention: Convention) -> Bool {
  (kind == :space and (convention.spaces == :ignored or pass == :affixes))
    or (kind == :glottal and convention.glottal == :ignored)
    or (kind == :glottal and convention.glottal == :tie_break and pass is not :glottal | :capitals)
}

// The word has a letter or the like, and this piece is before the first of those or after the last.
pub spec fn is_passed_over(pieces: [Piece], at: Int, convention: Convention) -> Bool {
  has_begun = any other, piece in pieces { other <= at and piece.kind != :space }
  has_more = any other, piece in pieces { other >= at and piece.kind != :space }
  convention.affixes == :by_letters and has_begun != has_more
}

pub spec fn is_weighed(pieces: [Piece], at: Int, pass: Pass, convention: Convention) -> Bool {
  is_outermost = at == 0 or at == pieces.size - 1
  if is_passed_over(pieces, at, convention) { return pass == :affixes and is_outermost }
  not is_skipped(pieces[at].kind, pass, convention)
}

// The positions of the pieces that a pass weighs, in the order that it reads them.
pub spec fn due_positions(pieces: [Piece], pass: Pass, convention: Convention) -> [Int] {
  claim every at in result { 0 <= at < pieces.size }

  kept = range_list(0, pieces.size).filter(at => is_weighed(pieces, at, pass, convention))
  if pass is :nasal | :tone and convention.direction == :from_end { kept.reversed() } else { kept }
}

pub spec fn due_weight(piece: Piece, pass: Pass, alphabet: Alphabet) -> [Int] {
  convention = alphabet.convention
  match pass {
    :letters => first_weight(piece, alphabet)
    :nasal => mark_numbers(piece, convention.nasal_marks, convention.direction, alphabet)
    :tone => mark_numbers(piece, convention.tone_marks, convention.direction, alphabet)
    :glottal => if piece.kind == :glottal { [1] } else { [0] }
    :capitals => piece.glyphs.map(glyph => case_number(glyph.is_capital, convention))
    :affixes if piece.kind == :space => if piece.start == 0 { [2] } else { [1] }
    :affixes => [0]
  }
}

// Each kind of mark is left out of the first pass, unless that very kind makes new letters.
pub spec fn first_weight(piece: Piece, alphabet: Alphabet) -> [Int] {
  convention = alphabet.convention
  match piece.kind {
    :space => [0]
    :glottal if convention.glottal == :first_letter => [1]
    :letter(rank) => [2, rank] + new_letter_numbers(piece, alphabet)
    :glottal => [3]
    :undeclared =>
      [4] + remaining_codes(piece, alphabet) + [-1] + new_letter_numbers(piece, alphabet)
  }
}

// The Unicode numbers of what remains of an undeclared piece without its accents.
pub spec fn remaining_codes(piece: Piece, alphabet: Alphabet) -> [Int] {
  piece.glyphs.flat_map(
    glyph => [Int(glyph.shape.base)] + remaining_marks(glyph.shape, alphabet).map(mark => Int(mark))
  )
}

pub spec fn remaining_marks(shape: Shape, alphabet: Alphabet) -> [Char] {
  shape.marks.filter(mark => not comes_off(mark, shape.base, alphabet))
}

// Whether a mark is an accent on an undeclared character, and not a part of it.
pub spec fn comes_off(mark: Char, base: Char, alphabet: Alphabet) -> Bool {
  convention = alphabet.convention
  (convention.nasal_marks.has(mark) or convention.tone_marks.has(mark))
    and not alphabet.letters.has([Shape { base, marks: [mark] }])
    and not convention.glottal_signs.has(base)
    and base is not ' ' | '-'
}

pub spec fn new_letter_numbers(piece: Piece, alphabet: Alphabet) -> [Int] {
  convention = alphabet.convention
  nasal = if_own_letter(convention.nasal, piece, convention.nasal_marks, alphabet)
  tone = if_own_letter(convention.tone, piece, convention.tone_marks, alphabet)
  if convention.mark_order == :nasal_first { nasal + tone } else { tone + nasal }
}

pub spec fn if_own_letter(
  choice: Accents,
  piece: Piece,
  declared: [Char],
  alphabet: Alphabet,
) -> [Int] {
  if choice == :own_letter { mark_numbers(piece, declared, :from_start, alphabet) } else { [] }
}

// A mark's number is its place among the declared marks of its kind, from 1. A 0 ends each glyph.
pub spec fn mark_numbers(
  piece: Piece,
  declared: [Char],
  direction: Direction,
  alphabet: Alphabet,
) -> [Int] {
  added = added_marks(piece, alphabet)
  (if direction == :from_end { added.reversed() } else { added }).flat_map(
    marks => glyph_numbers(marks, declared) + [0]
  )
}

pub spec fn glyph_numbers(marks: [Char], declared: [Char]) -> [Int] {
  marks.flat_map(mark => if declared.find(mark) is some(at) { [at + 1] } else { [] })
}

// A mark that the alphabet writes on a letter is no accent there.
pub spec fn added_marks(piece: Piece, alphabet: Alphabet) -> [List<Char>] {
  match piece.kind {
    :letter(rank) => range_list(0, piece.glyphs.size).map(
      at => piece.glyphs[at].shape.marks.filter(mark => not is_own_mark(mark, rank, at, alphabet))
    )
    :undeclared => piece.glyphs.map(
      glyph => glyph.shape.marks.filter(mark => comes_off(mark, glyph.shape.base, alphabet))
    )
    :glottal | :space => []
  }
}

pub spec fn is_own_mark(mark: Char, rank: Int, at: Int, alphabet: Alphabet) -> Bool {
  alphabet.letters.get(rank) is some(letter)
    and letter.get(at) is some(part)
    and part.marks.has(mark)
}

pub spec fn case_number(is_capital: Bool, convention: Convention) -> Int {
  match convention.capitals {
    :small_first => if is_capital { 1 } else { 0 }
    :capital_first => if is_capital { 0 } else { 1 }
  }
}
