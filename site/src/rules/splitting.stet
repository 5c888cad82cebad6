// Splits a word into the letters of an alphabet.
import ./alphabet { Alphabet }
import ./glyphs { Glyph, Shape, glyphs_of, spelled }

// A break at n falls between glyphs n - 1 and n. Breaks are kept beside the spelling and not in it,
// so marking one can't change how a word is spelled.
pub data Word { spelling: Text, breaks: List<Int> = [] }

pub type Kind =
  | letter(rank: Size)  // `rank` is its place in the alphabet, from 0.
  | glottal             // A sign for the glottal stop that isn't in a letter.
  | space               // A space or a hyphen, since every rule treats the two alike.
  | undeclared

// `start` is the number of glyphs that come before the piece.
pub data Piece { start: Size, glyphs: List<Glyph>, kind: Kind }

pub fn Piece.end(self) -> Int { @start + @glyphs.size }

pub fn Piece.text(self) -> Text {
  claim result.bytes == spelled(@glyphs)

  var text = ""
  for glyph in @glyphs { text.add(glyph.text) }

  text
}

pub fn split(word: Word, alphabet: Alphabet) -> List<Piece> {
  // The pieces rejoin into exactly the original spelling, so no character is ever dropped.
  claim spelled(result.flat_map(piece => piece.glyphs)) == word.spelling.bytes
  claim is_split(result, glyphs_of(word.spelling), word.breaks, alphabet)

  // A base or a mark that wasn't declared never passes for something that was.
  claim every piece in result { hides_no_stranger(piece, alphabet) }

  glyphs = glyphs_of(word.spelling)
  var pieces = List<Piece>(), start = 0
  while start < glyphs.size {
    piece = piece_at(glyphs, start, word.breaks, alphabet)
    start = piece.end()
    pieces.push(piece)
  }

  pieces
}

// Each piece starts where the one before it ended, and is the right piece for that place.
pub spec fn is_split(pieces: [Piece], glyphs: [Glyph], breaks: [Int], alphabet: Alphabet) -> Bool {
  every i in 0..pieces.size {
    pieces[i].start == (if i == 0 { 0 } else { pieces[i - 1].end() })
      and is_right(pieces[i], glyphs, breaks, alphabet)
  }
}

pub spec fn is_right(piece: Piece, glyphs: [Glyph], breaks: [Int], alphabet: Alphabet) -> Bool {
  is_in_place =
    piece.start < piece.end() <= glyphs.size and piece.glyphs == glyphs[piece.start..piece.end()]

  // No piece reaches across a break.
  is_unbroken = every at in breaks { at <= piece.start or at >= piece.end() }

  // If any declared letter could be taken here, the piece is a letter, and is at least as long.
  is_longest = every rank in 0..alphabet.letters.size {
    if could_be_taken(rank, glyphs, piece.start, breaks, alphabet) {
      piece.kind is :letter(taken)
        and alphabet.letters[rank].size <= piece.glyphs.size
        and is_preferred(taken, rank, glyphs, piece.start, alphabet.letters)
    }
  }

  // A piece is only called a letter if that's what is written, and all else has to be accounted
  // for.
  is_named_truly = match piece.kind {
    :letter(rank) => rank < alphabet.letters.size
      and alphabet.is_spelled(rank, glyphs, piece.start)
      and piece.glyphs.size == alphabet.letters[rank].size
    else => piece.glyphs.size == 1 and piece.kind == kind_of_other(piece.glyphs[0].shape, alphabet)
  }

  is_in_place and is_unbroken and is_longest and is_named_truly
}

// The letter is written at this place, and no break falls inside it.
pub spec fn could_be_taken(
  rank: Int,
  glyphs: [Glyph],
  start: Int,
  breaks: [Int],
  alphabet: Alphabet,
) -> Bool {
  alphabet.is_spelled(rank, glyphs, start)
    and every at in breaks { at <= start or at >= start + alphabet.letters[rank].size }
}

// More glyphs win, then more marks of the letter's own, then marks that are stacked as they're
// written, and then the earlier place in the alphabet.
pub spec fn is_preferred(
  rank: Int,
  rival: Int,
  glyphs: [Glyph],
  start: Size,
  letters: [List<Shape>],
) -> Bool {
  letter = letters.get(rank) else return false
  other = letters.get(rival) else return false
  (marks, other_marks) = (letter.sum(part => part.marks.size), other.sum(part => part.marks.size))
  if letter.size != other.size { return letter.size > other.size }
  if marks != other_marks { return marks > other_marks }
  is_alike = is_stacked_alike(letter, glyphs, start)
  if is_alike != is_stacked_alike(other, glyphs, start) { is_alike } else { rank <= rival }
}

pub fn is_stacked_alike(letter: [Shape], glyphs: [Glyph], start: Size) -> Bool {
  every offset, part in letter {
    glyphs.get(start + offset) is some(glyph)
      and glyph.shape.marks.filter(mark => part.marks.has(mark)) == part.marks
  }
}

pub spec fn hides_no_stranger(piece: Piece, alphabet: Alphabet) -> Bool {
  piece.kind == :undeclared or every glyph in piece.glyphs { not alphabet.is_stranger(glyph.shape) }
}

fn piece_at(glyphs: [Glyph], start: Size, breaks: [Int], alphabet: Alphabet) -> Piece {
  require start < glyphs.size
  claim result.start == start and start < result.end() <= glyphs.size
  claim result.glyphs == glyphs[start..result.end()]
  claim is_right(result, glyphs, breaks, alphabet)
  claim hides_no_stranger(result, alphabet)

  if longest_letter(glyphs, start, breaks, alphabet) is some(rank) {
    end = start + alphabet.letters[rank].size
    return Piece { start, glyphs: glyphs[start..end], kind: :letter(rank) }
  }

  Piece { start, glyphs: [glyphs[start]], kind: kind_of_other(glyphs[start].shape, alphabet) }
}

pub fn longest_letter(glyphs: [Glyph], start: Size, breaks: [Int], alphabet: Alphabet) -> Size? {
  claim if result is some(best) {
    best < alphabet.letters.size and could_be_taken(best, glyphs, start, breaks, alphabet)
  }

  claim every rank in 0..alphabet.letters.size {
    if could_be_taken(rank, glyphs, start, breaks, alphabet) {
      result is some(best) and is_preferred(best, rank, glyphs, start, alphabet.letters)
    }
  }

  var longest: Size? = none
  for rank in 0..alphabet.letters.size {
    if not fits(rank, glyphs, start, breaks, alphabet) { continue }
    longest = if longest is some(best) {
      contest(best, rank, glyphs, start, alphabet).winner
    } else {
      rank
    }
  }

  longest
}

// Why one letter is taken and not another that also fits. A letter's marks may be typed in any
// order, so how they're stacked only matters if both ways are declared.
pub type Advantage = longer | more_marks | stacked_alike | earlier

pub data Contest { winner: Size, advantage: Advantage }

// `a` and `b` are the ranks of two letters that are written at `start`.
pub fn contest(a: Size, b: Size, glyphs: [Glyph], start: Size, alphabet: Alphabet) -> Contest {
  (one, other) = (alphabet.letters[a], alphabet.letters[b])
  (has_a_won, advantage) = if one.size != other.size {
    (one.size > other.size, Advantage.longer)
  } else if mark_count(one) != mark_count(other) {
    (mark_count(one) > mark_count(other), Advantage.more_marks)
  } else if is_stacked_alike(one, glyphs, start) != is_stacked_alike(other, glyphs, start) {
    (is_stacked_alike(one, glyphs, start), Advantage.stacked_alike)
  } else {
    (a < b, Advantage.earlier)
  }

  Contest { winner: if has_a_won { a } else { b }, advantage }
}

fn mark_count(letter: [Shape]) -> Int { letter.sum(part => part.marks.size) }

pub fn fits(rank: Size, glyphs: [Glyph], start: Size, breaks: [Int], alphabet: Alphabet) -> Bool {
  claim result == could_be_taken(rank, glyphs, start, breaks, alphabet)

  alphabet.is_written(rank, glyphs, start)
    and not breaks.any(at => start < at < start + alphabet.letters[rank].size)
}

// Says what a glyph is when it begins no letter.
pub fn kind_of_other(shape: Shape, alphabet: Alphabet) -> Kind {
  spec is_declared = alphabet.convention.glottal_signs.has(shape.base) or shape.base is ' ' | '-'
  claim (result == :undeclared) == (not is_declared or shape.marks.size > 0)
  claim (result == :glottal)
    == (alphabet.convention.glottal_signs.has(shape.base) and shape.marks.size == 0)

  if not shape.marks.is_empty() { return :undeclared }
  if alphabet.convention.glottal_signs.has(shape.base) { return :glottal }
  if shape.base is ' ' | '-' { :space } else { :undeclared }
}
