// Lemmas that only the proofs in precedence.stet use.
part of precedence

proof fn same_letter_ties(a: Piece, b: Piece, alphabet: Alphabet) {
  require is_same_letter(a, b, alphabet)
  claim due_weight(a, :letters, alphabet) == due_weight(b, :letters, alphabet)

  same_marks_tie(a, b, alphabet.convention.nasal_marks, :from_start, alphabet)

  // The same goes for tone.
  same_marks_tie(a, b, alphabet.convention.tone_marks, :from_start, alphabet)
}

proof fn same_marks_tie(
  a: Piece,
  b: Piece,
  declared: [Char],
  direction: Direction,
  alphabet: Alphabet,
) {
  claim if is_same_under_accents(a, b, alphabet) and have_same_marks(a, b, declared) {
    mark_numbers(a, declared, direction, alphabet) == mark_numbers(b, declared, direction, alphabet)
  }

  if a.kind is :letter(rank) and a.kind == b.kind and have_same_marks(a, b, declared) {
    prove every at in 0..a.glyphs.size {
      glyph_numbers(added_marks(a, alphabet)[at], declared)
        == glyph_numbers(added_marks(b, alphabet)[at], declared)
    } by {
      other_marks_add_nothing(a.glyphs[at].shape.marks, declared, rank, at, alphabet)
      other_marks_add_nothing(b.glyphs[at].shape.marks, declared, rank, at, alphabet)
    }
  }

  if a.kind == :undeclared
      and is_same_under_accents(a, b, alphabet)
      and have_same_marks(a, b, declared) {
    spec base = a.glyphs[0].shape.base
    other_accents_add_nothing(a.glyphs[0].shape.marks, declared, base, alphabet)
    other_accents_add_nothing(b.glyphs[0].shape.marks, declared, base, alphabet)
  }
}

proof fn other_accents_add_nothing(
  marks: [Char],
  declared: [Char],
  base: Char,
  alphabet: Alphabet,
) {
  claim glyph_numbers(marks.filter(mark => comes_off(mark, base, alphabet)), declared)
    == glyph_numbers(
      marks.filter(mark => declared.has(mark)).filter(mark => comes_off(mark, base, alphabet)),
      declared,
    )
}

proof fn earlier_letter_is_lighter(a: Piece, b: Piece, alphabet: Alphabet) {
  require is_earlier_letter(a, b, alphabet)
  claim due_weight(a, :letters, alphabet) < due_weight(b, :letters, alphabet)

  if a.kind == :undeclared {
    prove every code in remaining_codes(b, alphabet) { code >= 0 }
  }
}

proof fn other_marks_add_nothing(
  marks: [Char],
  declared: [Char],
  rank: Int,
  at: Int,
  alphabet: Alphabet,
) {
  claim glyph_numbers(marks.filter(mark => not is_own_mark(mark, rank, at, alphabet)), declared)
    == glyph_numbers(
      marks
        .filter(mark => declared.has(mark))
        .filter(mark => not is_own_mark(mark, rank, at, alphabet)),
      declared,
    )
}

// Where the pieces that a word is filed by begin, and where they end.
spec fn filed_span(pieces: [Piece], convention: Convention) -> (Int, Int) {
  claim 0 <= result.0 <= result.1 <= pieces.size
  claim every at in 0..pieces.size {
    is_passed_over(pieces, at, convention) == (at < result.0 or at >= result.1)
  }

  if convention.affixes == :as_written { return (0, pieces.size) }
  first = pieces.find_where(piece => piece.kind != :space) else return (0, pieces.size)
  last = pieces.find_last_where(piece => piece.kind != :space) else return (0, pieces.size)
  (first, last + 1)
}

spec fn share(piece: Piece, pass: Pass, alphabet: Alphabet) -> [List<Int>] {
  if is_skipped(piece.kind, pass, alphabet.convention) {
    []
  } else {
    [due_weight(piece, pass, alphabet)]
  }
}

spec fn shares(pieces: [Piece], pass: Pass, alphabet: Alphabet) -> [List<Int>] {
  pieces.flat_map(piece => share(piece, pass, alphabet))
}

// What a pass weighs from `from` up to `to`, in the order that it's written.
spec fn weighed_in(
  pieces: [Piece],
  from: Int,
  to: Int,
  pass: Pass,
  alphabet: Alphabet,
) -> [List<Int>] {
  range_list(from, to)
    .filter(at => is_weighed(pieces, at, pass, alphabet.convention))
    .map(at => due_weight(pieces[at], pass, alphabet))
}

proof fn inside_by_piece(pieces: [Piece], from: Int, to: Int, pass: Pass, alphabet: Alphabet) {
  require 0 <= from <= to <= pieces.size
  require every at in from..to { not is_passed_over(pieces, at, alphabet.convention) }
  claim weighed_in(pieces, from, to, pass, alphabet) == shares(pieces[from..to], pass, alphabet)

  if to > from { inside_by_piece(pieces, from, to - 1, pass, alphabet) }
}

proof fn pass_in_three(pieces: [Piece], from: Int, to: Int, pass: Pass, alphabet: Alphabet) {
  require 0 <= from <= to <= pieces.size
  claim weighed_in(pieces, 0, pieces.size, pass, alphabet)
    == weighed_in(pieces, 0, from, pass, alphabet)
      + weighed_in(pieces, from, to, pass, alphabet)
      + weighed_in(pieces, to, pieces.size, pass, alphabet)

  prove range_list(0, pieces.size)
    == range_list(0, from) + range_list(from, to) + range_list(to, pieces.size)
}

proof fn pass_by_piece(pieces: [Piece], pass: Pass, alphabet: Alphabet) {
  require pass != :affixes

  spec span = filed_span(pieces, alphabet.convention)
  spec filed = shares(pieces[span.0..span.1], pass, alphabet)
  spec is_backward = pass is :nasal | :tone and alphabet.convention.direction == :from_end
  claim due_weights(pieces, pass, alphabet) == if is_backward { filed.reversed() } else { filed }

  pass_in_three(pieces, span.0, span.1, pass, alphabet)
  inside_by_piece(pieces, span.0, span.1, pass, alphabet)
  prove weighed_in(pieces, 0, span.0, pass, alphabet).size == 0
  prove weighed_in(pieces, span.1, pieces.size, pass, alphabet).size == 0
}

proof fn same_shares(a: [Piece], b: [Piece], alphabet: Alphabet) {
  require a.size == b.size
  require every at in 0..a.size { is_same_letter(a[at], b[at], alphabet) }
  claim shares(a, :letters, alphabet) == shares(b, :letters, alphabet)

  prove every at in 0..a.size {
    due_weight(a[at], :letters, alphabet) == due_weight(b[at], :letters, alphabet)
  } by {
    same_letter_ties(a[at], b[at], alphabet)
  }

  flat_map_same(
    a,
    piece => share(piece, :letters, alphabet),
    b,
    piece => share(piece, :letters, alphabet),
  )
}

proof fn first_pass_around(pieces: [Piece], at: Size, alphabet: Alphabet) {
  require at < pieces.size and pieces[at].kind is :letter(_) | :undeclared

  spec span = filed_span(pieces, alphabet.convention)
  claim span.0 <= at < span.1
    and due_weights(pieces, :letters, alphabet)
      == shares(pieces[span.0..at], :letters, alphabet)
        + [due_weight(pieces[at], :letters, alphabet)]
        + shares(pieces[at + 1..span.1], :letters, alphabet)

  pass_by_piece(pieces, :letters, alphabet)
  prove span.0 <= at < span.1
}

proof fn place_adds_no_weight(a: Piece, b: Piece, pass: Pass, alphabet: Alphabet) {
  require a.kind == b.kind and a.glyphs == b.glyphs and pass != :affixes
  claim due_weight(a, pass, alphabet) == due_weight(b, pass, alphabet)
}

spec fn zeros(size: Int) -> [List<Int>] { range_list(0, size).map(_ => [0]) }

// The last pass of a word that has this place, and in which it weighs `size` pieces besides.
spec fn last_pass(place: Int, size: Int) -> [List<Int>] {
  (if place >= 2 { [[2]] } else { [] }) + zeros(size) + (if place is 1 | 3 { [[1]] } else { [] })
}

proof fn places_go_in_order(a: Int, b: Int, size: Int) {
  require 0 <= a <= 3 and 0 <= b <= 3 and size >= 0
  claim (last_pass(a, size) < last_pass(b, size)) == (a < b)
}

proof fn inside_weighs_zeros(pieces: [Piece], alphabet: Alphabet) {
  claim shares(pieces, :affixes, alphabet)
    == zeros(shares(pieces, :letters, alphabet).count(weight => weight != [0]))

  if pieces.size > 0 { inside_weighs_zeros(pieces[..pieces.size - 1], alphabet) }
}

proof fn only_one_is_weighed(pieces: [Piece], from: Int, one: Int, to: Int, alphabet: Alphabet) {
  require 0 <= from <= one < to <= pieces.size
  require every at in from..to {
    is_weighed(pieces, at, :affixes, alphabet.convention) == (at == one)
  }

  claim weighed_in(pieces, from, to, :affixes, alphabet)
    == [due_weight(pieces[one], :affixes, alphabet)]

  prove range_list(from, to) == range_list(from, one) + [one] + range_list(one + 1, to)
  prove weighed_in(pieces, from, one, :affixes, alphabet).size == 0
  prove weighed_in(pieces, one + 1, to, :affixes, alphabet).size == 0
}

proof fn last_pass_by_place(pieces: [Piece], alphabet: Alphabet) {
  require alphabet.convention.affixes == :by_letters
  require every at, piece in pieces { (piece.start == 0) == (at == 0) }

  spec size = due_weights(pieces, :letters, alphabet).count(weight => weight != [0])
  claim due_weights(pieces, :affixes, alphabet) == last_pass(affix_place(pieces), size)

  spec span = filed_span(pieces, alphabet.convention)
  pass_by_piece(pieces, :letters, alphabet)
  pass_in_three(pieces, span.0, span.1, :affixes, alphabet)
  inside_by_piece(pieces, span.0, span.1, :affixes, alphabet)
  inside_weighs_zeros(pieces[span.0..span.1], alphabet)
  prove (span.0 > 0) == (affix_place(pieces) >= 2)
  prove (span.1 < pieces.size) == (affix_place(pieces) is 1 | 3)
  if span.0 > 0 { only_one_is_weighed(pieces, 0, 0, span.0, alphabet) }
  if span.1 < pieces.size {
    only_one_is_weighed(pieces, span.1, pieces.size - 1, pieces.size, alphabet)
  }
}
