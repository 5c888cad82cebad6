// Gives each piece of a word a weight in each pass. The lighter of two weights comes first.
import ./alphabet { Alphabet }
import ./convention { Convention, Direction, MarkKind }
import ./weighing_spec {
  added_marks, due_passes, due_positions, due_weight, due_weights, first_weight, is_passed_over,
  is_weighed, mark_numbers, remaining_codes, remaining_marks,
}
import ./splitting { Piece, Word, split }

pub type Pass = letters | nasal | tone | glottal | capitals | affixes

pub table pass_for(kind: MarkKind) -> Pass {
  :nasal => :nasal
  :tone  => :tone
}

// Where a word has something passed over. Words that tie in every other way go in this order.
pub type Outside = nowhere | at_end | at_start | at_both

// Weights are compared number by number, as lists are.
pub type Weight = List<Int>

// A word's weights, pass by pass. Both the list and the stepper go by this and nothing else.
pub type SortKey = List<List<Weight>>

// `piece` is a position among the word's pieces.
pub data Weighed { piece: Size, weight: Weight }

// The pieces that a word is filed by. Those before `from`, and from `to` on, are passed over.
data Filed { from: Size, to: Size }

// A word as one convention reads it.
pub data Reading { pieces: List<Piece>, sort_key: SortKey }

pub fn read_word(word: Word, alphabet: Alphabet) -> Reading {
  claim result.sort_key.size == passes(alphabet.convention).size
  claim result.pieces == split(word, alphabet)
  claim every at, pass in passes(alphabet.convention) {
    result.sort_key[at] == due_weights(result.pieces, pass, alphabet)
  }

  pieces = split(word, alphabet)
  sort_key = passes(alphabet.convention).map(pass => weights(pieces, pass, alphabet))
  Reading { pieces, sort_key }
}

pub fn passes(convention: Convention) -> List<Pass> {
  // Letters are always compared first, then marks, and then capitals. Only affixes come later.
  claim result.first() == Pass.letters
  claim match convention.affixes {
    :as_written => result.last() == Pass.capitals and not result.has(:affixes)
    :by_letters => result is [.., :capitals, :affixes]
  }

  claim result.has(:nasal) == (convention.nasal == :tie_break)
  claim result.has(:tone) == (convention.tone == :tie_break)
  claim result.has(:glottal) == (convention.glottal == :tie_break)
  claim result == due_passes(convention)

  var found: List<Pass> = [:letters]
  for kind in convention.mark_kinds() {
    if convention.counts_as(kind) == :tie_break { found.push(pass_for(kind)) }
  }

  if convention.glottal == :tie_break { found.push(:glottal) }
  found.push(:capitals)
  if convention.affixes == :by_letters { found.push(:affixes) }
  found
}

fn weights(pieces: [Piece], pass: Pass, alphabet: Alphabet) -> List<Weight> {
  claim result == due_weights(pieces, pass, alphabet)

  weigh(pieces, pass, alphabet).map(weighed => weighed.weight)
}

// The pieces that count in a pass, in the order that it reads them.
pub fn weigh(pieces: [Piece], pass: Pass, alphabet: Alphabet) -> List<Weighed> {
  // No convention passes over a letter, or a character that isn't declared.
  claim every position, piece in pieces {
    if piece.kind is :letter(_) | :undeclared {
      any found in result { found.piece == position }
    }
  }

  // No capital goes unseen, unless the committee chose to ignore or pass over the sign that has it.
  claim every position, piece in pieces {
    is_ignored = (piece.kind == :glottal and alphabet.convention.glottal == :ignored)
      or (piece.kind == :space and alphabet.convention.spaces == :ignored)
      or (piece.kind == :space and is_passed_over(pieces, position, alphabet.convention))
    if pass == :capitals and not is_ignored {
      any found in result { found.piece == position }
    }
  }

  // Just the pieces that count are there, in reading order, and each has its own weight.
  claim result.map(found => Int(found.piece)) == due_positions(pieces, pass, alphabet.convention)
  claim every found in result {
    found.piece < pieces.size and found.weight == due_weight(pieces[found.piece], pass, alphabet)
  }

  filed = filed_part(pieces, alphabet.convention)
  var found = List<Weighed>()
  for position, piece in pieces {
    invariant found.map(it => Int(it.piece))
      == range_list(0, position).filter(at => is_weighed(pieces, at, pass, alphabet.convention))

    is_counted = if filed.from <= position < filed.to {
      counts(piece, pass, alphabet.convention)
    } else {
      // However much is passed over at an end, the outermost piece stands for it all.
      pass == :affixes and (position == 0 or position == pieces.size - 1)
    }

    if is_counted {
      found.push(Weighed { piece: position, weight: weight_of(piece, pass, alphabet) })
    }
  }

  if is_backward(pass, alphabet.convention) { found.reversed() } else { found }
}

pub fn is_backward(pass: Pass, convention: Convention) -> Bool {
  pass is :nasal | :tone and convention.direction == :from_end
}

// A glottal stop is taken for a letter here. So is an undeclared character, which is never skipped.
fn filed_part(pieces: [Piece], convention: Convention) -> Filed {
  claim result.from <= result.to <= pieces.size
  claim every at in 0..pieces.size {
    is_passed_over(pieces, at, convention) == (at < result.from or at >= result.to)
  }

  if convention.affixes == :by_letters
      and pieces.find_where(piece => piece.kind != :space) is some(first)
      and pieces.find_last_where(piece => piece.kind != :space) is some(last) {
    return Filed { from: first, to: last + 1 }
  }

  Filed { from: 0, to: pieces.size }
}

pub fn outside_of(pieces: [Piece], convention: Convention) -> Outside {
  filed = filed_part(pieces, convention)
  match (filed.from > 0, filed.to < pieces.size) {
    (false, false) => :nowhere
    (false, true) => :at_end
    (true, false) => :at_start
    (true, true) => :at_both
  }
}

fn counts(piece: Piece, pass: Pass, convention: Convention) -> Bool {
  match piece.kind {
    :letter(_) | :undeclared => true
    :glottal => match convention.glottal {
      :first_letter | :last_letter => true
      :tie_break => pass is :glottal | :capitals
      :ignored => false
    }
    :space => convention.spaces == :before_letters and pass != :affixes
  }
}

fn weight_of(piece: Piece, pass: Pass, alphabet: Alphabet) -> Weight {
  claim result == due_weight(piece, pass, alphabet)

  convention = alphabet.convention
  match pass {
    :letters => letter_weight(piece, alphabet)
    :nasal => mark_weight(piece, convention.nasal_marks, convention.direction, alphabet)
    :tone => mark_weight(piece, convention.tone_marks, convention.direction, alphabet)
    :glottal => [if piece.kind == :glottal { 1 } else { 0 }]
    :capitals => {
      capitals_lead = convention.capitals == :capital_first
      piece.glyphs.map(glyph => if glyph.is_capital == capitals_lead { 0 } else { 1 })
    }
    // Words that get this far have the same letters, so only their ends can differ.
    :affixes => [Int(end_of(piece))]
  }
}

// The end that a piece stands for in the pass for affixes, which weighs no space inside a word.
pub fn end_of(piece: Piece) -> Outside {
  if piece.kind != :space { :nowhere } else if piece.start == 0 { :at_start } else { :at_end }
}

// The first number puts spaces before the alphabet, and whatever isn't declared after it.
fn letter_weight(piece: Piece, alphabet: Alphabet) -> Weight {
  claim result == first_weight(piece, alphabet)

  convention = alphabet.convention
  match piece.kind {
    :space => [0]
    :glottal => if convention.glottal == :first_letter { [1] } else { [3] }
    :letter(rank) => [2, rank] + own_letter_weight(piece, alphabet)
    // The -1 is below any code, so an ó that's a new letter comes between o and ô.
    :undeclared => [4] + bare_codes(piece, alphabet) + [-1] + own_letter_weight(piece, alphabet)
  }
}

// The Unicode numbers that an undeclared piece sorts by.
pub fn bare_codes(piece: Piece, alphabet: Alphabet) -> List<Int> {
  claim result == remaining_codes(piece, alphabet)

  prove every glyph in piece.glyphs {
    alphabet.bare(glyph.shape).marks == remaining_marks(glyph.shape, alphabet)
  }

  piece.glyphs.flat_map(glyph => alphabet.bare(glyph.shape).codes())
}

fn own_letter_weight(piece: Piece, alphabet: Alphabet) -> Weight {
  own_letter_marks(alphabet.convention)
    .flat_map(marks => mark_weight(piece, marks, :from_start, alphabet))
}

// The kinds of mark that make a letter of their own, the weightier kind first.
pub fn own_letter_marks(convention: Convention) -> List<List<Char>> {
  var kinds = List<List<Char>>()
  for kind in convention.mark_kinds() {
    if convention.counts_as(kind) == :own_letter { kinds.push(convention.marks(kind)) }
  }

  kinds
}

// Each glyph's marks end with a 0, so no mark is lighter than any, and aá differs from áa.
fn mark_weight(piece: Piece, declared: [Char], direction: Direction, alphabet: Alphabet) -> Weight {
  claim result == mark_numbers(piece, declared, direction, alphabet)

  var found = accents(piece, alphabet)
  if direction == :from_end { found.reverse() }

  var weight = List<Int>()
  for marks in found {
    for mark in marks {
      if declared.find(mark) is some(rank) { weight.push(rank + 1) }
    }

    weight.push(0)
  }

  weight
}

// The marks on each of a piece's glyphs, apart from those that belong to the letter itself.
pub fn accents(piece: Piece, alphabet: Alphabet) -> List<List<Char>> {
  claim result == added_marks(piece, alphabet)

  match piece.kind {
    :letter(rank) => List.filled_by(piece.glyphs.size, at => {
      piece.glyphs[at].shape.marks.filter(mark => not alphabet.letters[rank][at].marks.has(mark))
    })
    :undeclared => piece.glyphs.map(glyph => {
      bare = alphabet.bare(glyph.shape)
      glyph.shape.marks.filter(mark => not bare.marks.has(mark))
    })
    :glottal | :space => []
  }
}
