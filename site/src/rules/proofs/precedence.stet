// Lemmas that only the proofs in precedence.stet use.
part of precedence

proof fn same_letter_ties(a: Piece, b: Piece, alphabet: Alphabet) {
  require is_same_letter(a, b, alphabet)
  claim due_weight(a, :letters, alphabet) == due_weight(b, :letters, alphabet)

  same_marks_tie(a, b, alphabet.convention.nasal_marks, :from_start, alphabet)

  // The same goes for tone.
  same_marks_tie(a, b, alphabet.convention.tone_marks, :from_start, alphabet)
}

proof fn same_marks_tie(
  a: Piece,
  b: Piece,
  declared: [Char],
  direction: Direction,
  alphabet: Alphabet,
) {
  claim if is_same_under_accents(a, b, alphabet) and have_same_marks(a, b, declared) {
    mark_numbers(a, declared, direction, alphabet) == mark_numbers(b, declared, direction, alphabet)
  }

  if a.kind is :letter(rank) and a.kind == b.kind and have_same_marks(a, b, declared) {
    prove every at in 0..a.glyphs.size {
      glyph_numbers(added_marks(a, alphabet)[at], declared)
        == glyph_numbers(added_marks(b, alphabet)[at], declared)
    } by {
      other_marks_add_nothing(a.glyphs[at].shape.marks, declared, rank, at, alphabet)
      other_marks_add_nothing(b.glyphs[at].shape.marks, declared, rank, at, alphabet)
    }
  }

  if a.kind == :undeclared
      and is_same_under_accents(a, b, alphabet)
      and have_same_marks(a, b, declared) {
    spec base = a.glyphs[0].shape.base
    other_accents_add_nothing(a.glyphs[0].shape.marks, declared, base, alphabet)
    other_accents_add_nothing(b.glyphs[0].shape.marks, declared, base, alphabet)
  }
}

proof fn other_accents_add_nothing(
  marks: [Char],
  declared: [Char],
  base: Char,
  alphabet: Alphabet,
) {
  claim glyph_numbers(marks.filter(mark => comes_off(mark, base, alphabet)), declared)
    == glyph_numbers(
      marks.filter(mark => declared.has(mark)).filter(mark => comes_off(mark, base, alphabet)),
      declared,
    )
}

proof fn earlier_letter_is_lighter(a: Piece, b: Piece, alphabet: Alphabet) {
  require is_earlier_letter(a, b, alphabet)
  claim due_weight(a, :letters, alphabet) < due_weight(b, :letters, alphabet)

  if a.kind == :undeclared {
    prove every code in remaining_codes(b, alphabet) { code >= 0 }
  }
}

proof fn other_marks_add_nothing(
  marks: [Char],
  declared: [Char],
  rank: Int,
  at: Int,
  alphabet: Alphabet,
) {
  claim glyph_numbers(marks.filter(mark => not is_own_mark(mark, rank, at, alphabet)), declared)
    == glyph_numbers(
      marks
        .filter(mark => declared.has(mark))
        .filter(mark => not is_own_mark(mark, rank, at, alphabet)),
      declared,
    )
}

spec fn first_share(piece: Piece, alphabet: Alphabet) -> [List<Int>] {
  if is_skipped(piece.kind, :letters, alphabet.convention) {
    []
  } else {
    [due_weight(piece, :letters, alphabet)]
  }
}

proof fn first_pass_by_piece(pieces: [Piece], alphabet: Alphabet) {
  claim due_weights(pieces, :letters, alphabet)
    == pieces.flat_map(piece => first_share(piece, alphabet))

  first_pass_up_to(pieces, pieces.size, alphabet)
}

proof fn first_pass_up_to(pieces: [Piece], end: Int, alphabet: Alphabet) {
  require 0 <= end <= pieces.size
  claim range_list(0, end)
      .filter(at => not is_skipped(pieces[at].kind, :letters, alphabet.convention))
      .map(at => due_weight(pieces[at], :letters, alphabet))
    == pieces[..end].flat_map(piece => first_share(piece, alphabet))

  if end > 0 { first_pass_up_to(pieces, end - 1, alphabet) }
}

proof fn first_pass_around(pieces: [Piece], at: Size, alphabet: Alphabet) {
  require at < pieces.size and pieces[at].kind is :letter(_) | :undeclared
  claim due_weights(pieces, :letters, alphabet)
    == due_weights(pieces[..at], :letters, alphabet)
      + [due_weight(pieces[at], :letters, alphabet)]
      + due_weights(pieces[at + 1..], :letters, alphabet)

  first_pass_by_piece(pieces, alphabet)
  prove pieces == pieces[..at] + [pieces[at]] + pieces[at + 1..]
}
