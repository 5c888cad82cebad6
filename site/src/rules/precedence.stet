// What a committee can count on, said without the numbers. A slip that was made in both
// weighing.stet and its spec would still be refused here.
import ./alphabet { Alphabet }
import ./convention { Convention, Direction }
import ./glyphs { Glyph }
import ./splitting { Piece, Word, split }
import ./weighing { Pass }
import ./weighing_spec {
  due_positions, due_weight, due_weights, is_own_mark, added_marks, glyph_numbers, mark_numbers,
  is_passed_over, is_skipped, is_weighed, comes_off, remaining_codes, remaining_marks,
}

part proofs/precedence

// The two pieces differ at most in their capitals, and in marks that don't make new letters.
pub spec fn is_same_letter(a: Piece, b: Piece, alphabet: Alphabet) -> Bool {
  convention = alphabet.convention
  has_same_marks = (convention.nasal != :own_letter
      or have_same_marks(a, b, convention.nasal_marks))
    and (convention.tone != :own_letter or have_same_marks(a, b, convention.tone_marks))
  is_same_under_accents(a, b, alphabet) and (a.kind is :glottal | :space or has_same_marks)
}

pub spec fn is_same_under_accents(a: Piece, b: Piece, alphabet: Alphabet) -> Bool {
  a.kind == b.kind
    and if a.kind == :undeclared {
      a.glyphs is [one]
        and b.glyphs is [other]
        and one.shape.base == other.shape.base
        and remaining_marks(one.shape, alphabet) == remaining_marks(other.shape, alphabet)
    }
}

// Letters go by the alphabet, and then undeclared characters go by their Unicode numbers.
pub spec fn is_earlier_letter(a: Piece, b: Piece, alphabet: Alphabet) -> Bool {
  match (a.kind, b.kind) {
    (:letter(early), :letter(late)) => early < late
    (:letter(_), :undeclared) => true
    (:undeclared, :undeclared) => remaining_codes(a, alphabet) < remaining_codes(b, alphabet)
    else => false
  }
}

pub spec fn have_same_marks(a: Piece, b: Piece, declared: [Char]) -> Bool {
  a.glyphs.size == b.glyphs.size and every at in 0..a.glyphs.size {
    marks_among(a.glyphs[at], declared) == marks_among(b.glyphs[at], declared)
  }
}

pub spec fn marks_among(glyph: Glyph, declared: [Char]) -> [Char] {
  glyph.shape.marks.filter(mark => declared.has(mark))
}

// So tone can't decide the first pass when only nasal marks make letters, nor the other way round.
pub proof fn same_letters_tie(a: [Piece], b: [Piece], alphabet: Alphabet) {
  require a.size == b.size
  require every at in 0..a.size { is_same_letter(a[at], b[at], alphabet) }
  claim due_weights(a, :letters, alphabet) == due_weights(b, :letters, alphabet)

  // Each word's first pass is made piece by piece, over the same span, and the pieces tie.
  spec span = filed_span(a, alphabet.convention)
  prove filed_span(b, alphabet.convention) == span
  pass_by_piece(a, :letters, alphabet)

  // The same goes for the other word.
  pass_by_piece(b, :letters, alphabet)
  same_shares(a[span.0..span.1], b[span.0..span.1], alphabet)
}

// Where two words first have different letters, those decide, whatever else they have. So a mark
// that only breaks ties never outweighs a later letter, declared or not.
pub proof fn earlier_letter_wins(a: [Piece], b: [Piece], at: Size, alphabet: Alphabet) {
  require at < a.size and at < b.size
  require every before in 0..at { is_same_letter(a[before], b[before], alphabet) }
  require is_earlier_letter(a[at], b[at], alphabet)
  claim due_weights(a, :letters, alphabet) < due_weights(b, :letters, alphabet)

  earlier_letter_is_lighter(a[at], b[at], alphabet)
  first_pass_around(a, at, alphabet)
  first_pass_around(b, at, alphabet)

  spec from = filed_span(a, alphabet.convention).0
  prove filed_span(b, alphabet.convention).0 == from
  same_shares(a[from..at], b[from..at], alphabet)
}

// Spaces go first, what isn't declared goes last, and the glottal stop goes where it was put.
pub proof fn signs_keep_their_places(a: Piece, b: Piece, alphabet: Alphabet) {
  spec is_lighter = due_weight(a, :letters, alphabet) < due_weight(b, :letters, alphabet)
  spec glottal = alphabet.convention.glottal
  claim if a.kind == :space and b.kind != :space { is_lighter }
  claim if a.kind != :undeclared and b.kind == :undeclared { is_lighter }
  claim if a.kind == :glottal and b.kind is :letter(_) and glottal == :first_letter { is_lighter }
  claim if a.kind is :letter(_) and b.kind == :glottal and glottal == :last_letter { is_lighter }
}

// The pass for one kind of mark sees neither capitals nor the other kind.
pub proof fn mark_passes_keep_apart(a: Piece, b: Piece, alphabet: Alphabet) {
  require is_same_under_accents(a, b, alphabet)
  claim if have_same_marks(a, b, alphabet.convention.nasal_marks) {
    due_weight(a, :nasal, alphabet) == due_weight(b, :nasal, alphabet)
  }

  claim if have_same_marks(a, b, alphabet.convention.tone_marks) {
    due_weight(a, :tone, alphabet) == due_weight(b, :tone, alphabet)
  }

  same_marks_tie(a, b, alphabet.convention.nasal_marks, alphabet.convention.direction, alphabet)

  // The same goes for tone.
  same_marks_tie(a, b, alphabet.convention.tone_marks, alphabet.convention.direction, alphabet)
}

// A letter with no accent comes first, and then the marks go in the order that they're listed.
pub proof fn marks_go_as_listed(a: Piece, b: Piece, pass: Pass, alphabet: Alphabet) {
  require pass is :nasal | :tone

  spec declared = if pass == :nasal {
    alphabet.convention.nasal_marks
  } else {
    alphabet.convention.tone_marks
  }

  spec is_lighter = due_weight(a, pass, alphabet) < due_weight(b, pass, alphabet)
  claim if added_marks(a, alphabet) is [[]]
      and added_marks(b, alphabet) is [[mark]]
      and declared.has(mark) {
    is_lighter
  }

  claim if added_marks(a, alphabet) is [[one]]
      and added_marks(b, alphabet) is [[other]]
      and declared.find(one) is some(early)
      and declared.find(other) is some(late) {
    is_lighter == (early < late)
  }
}

// A mark that makes a new letter puts it after the bare one. `earlier_letter_wins` keeps it before
// the next.
pub proof fn new_letter_follows_bare(bare: Piece, marked: Piece, mark: Char, alphabet: Alphabet) {
  spec convention = alphabet.convention

  require is_same_under_accents(bare, marked, alphabet)
  require added_marks(bare, alphabet) is [[]] and added_marks(marked, alphabet) == [[mark]]
  require (convention.nasal == :own_letter and convention.nasal_marks.has(mark))
    or (convention.tone == :own_letter and convention.tone_marks.has(mark))

  claim due_weight(bare, :letters, alphabet) < due_weight(marked, :letters, alphabet)
}

pub proof fn capitals_go_as_chosen(small: Piece, capital: Piece, alphabet: Alphabet) {
  require small.glyphs is [one, ..] and not one.is_capital
  require capital.glyphs is [other, ..] and other.is_capital

  spec small_weight = due_weight(small, :capitals, alphabet)
  spec capital_weight = due_weight(capital, :capitals, alphabet)
  claim match alphabet.convention.capitals {
    :small_first => small_weight < capital_weight
    :capital_first => capital_weight < small_weight
  }
}

// As written, nothing is passed over. Nor is anything inside a word, or in one that has no letter.
pub proof fn other_signs_count_as_chosen(
  pieces: [Piece],
  at: Size,
  pass: Pass,
  convention: Convention,
) {
  require at < pieces.size

  spec is_inside =
    pieces[..at].any(it => it.kind != :space) and pieces[at + 1..].any(it => it.kind != :space)
  claim if convention.affixes == :as_written
      or pieces[at].kind != :space
      or is_inside
      or pieces.all(it => it.kind == :space) {
    due_positions(pieces, pass, convention).has(at)
      == not is_skipped(pieces[at].kind, pass, convention)
  }
}

// `affix` is `bare` with `lead` spaces or hyphens before it, and any number after it.
pub spec fn is_affix_of(affix: [Piece], lead: Size, bare: [Piece]) -> Bool {
  bare.size > 0
    and bare[0].kind != :space
    and bare[bare.size - 1].kind != :space
    and lead + bare.size <= affix.size
    and every at, piece in affix {
      if lead <= at < lead + bare.size {
        piece.kind == bare[at - lead].kind and piece.glyphs == bare[at - lead].glyphs
      } else {
        piece.kind == :space
      }
    }
}

// Every pass but the last sees an affix as its bare word. So what's passed over only decides
// between words that tie in every other way.
pub proof fn affix_weighs_as_bare_word(
  affix: [Piece],
  lead: Size,
  bare: [Piece],
  pass: Pass,
  alphabet: Alphabet,
) {
  require alphabet.convention.affixes == :by_letters and pass != :affixes
  require is_affix_of(affix, lead, bare)
  claim due_weights(affix, pass, alphabet) == due_weights(bare, pass, alphabet)

  prove filed_span(affix, alphabet.convention) == (lead, lead + bare.size)
  prove filed_span(bare, alphabet.convention) == (0, bare.size)

  pass_by_piece(affix, pass, alphabet)
  pass_by_piece(bare, pass, alphabet)
  spec filed = affix[lead..lead + bare.size]
  prove every at in 0..bare.size {
    due_weight(filed[at], pass, alphabet) == due_weight(bare[at], pass, alphabet)
  } by {
    place_adds_no_weight(filed[at], bare[at], pass, alphabet)
  }

  flat_map_same(filed, it => share(it, pass, alphabet), bare, it => share(it, pass, alphabet))
}

// The places of ma, ma-, -ma and -ma-, from 0 to 3.
pub spec fn affix_place(pieces: [Piece]) -> Int {
  if pieces.all(it => it.kind == :space) { return 0 }
  (if pieces[0].kind == :space { 2 } else { 0 })
    + (if pieces[pieces.size - 1].kind == :space { 1 } else { 0 })
}

// Words whose letters tie go by those places in the last pass, whatever else was chosen, and tie
// there if they have the same place.
pub proof fn affixes_go_bare_first(first: Word, second: Word, alphabet: Alphabet) {
  require alphabet.convention.affixes == :by_letters

  spec a = split(first, alphabet)
  spec b = split(second, alphabet)
  claim if due_weights(a, :letters, alphabet) == due_weights(b, :letters, alphabet) {
    (due_weights(a, :affixes, alphabet) < due_weights(b, :affixes, alphabet))
      == (affix_place(a) < affix_place(b))
  }

  last_pass_by_place(a, alphabet)
  last_pass_by_place(b, alphabet)
  spec size = due_weights(a, :letters, alphabet).count(weight => weight != [0])
  places_go_in_order(affix_place(a), affix_place(b), size)
}
