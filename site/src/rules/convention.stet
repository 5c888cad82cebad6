// Everything that a committee decides about alphabetical order.
import json { Json }

// How much a kind of accent counts.
pub type Accents = tie_break | own_letter | ignored
pub type Glottal = first_letter | last_letter | tie_break | ignored
pub type MarkOrder = nasal_first | tone_first
pub type Direction = from_start | from_end
pub type Capitals = small_first | capital_first
pub type Spaces = before_letters | ignored  // This is the choice for hyphens too.
pub type Affixes = as_written | by_letters

pub data Convention {
  letters: List<Text> = [],
  // Each kind of mark is listed in its order, as combining characters.
  nasal_marks: List<Char> = ['\u{303}'],
  tone_marks: List<Char> = ['\u{301}', '\u{300}'],
  // Keyboards and word processors write the glottal stop in several ways, which all count as one.
  glottal_signs: List<Char> = ['\'', '’', 'ʼ', 'ꞌ'],
  nasal: Accents = :tie_break,
  tone: Accents = :tie_break,
  glottal: Glottal = :tie_break,
  mark_order: MarkOrder = :nasal_first,
  direction: Direction = :from_start,
  capitals: Capitals = :small_first,
  spaces: Spaces = :before_letters,
  affixes: Affixes = :as_written,
}

pub Convention is Json

pub fn Convention.has_mark(self, mark: Char) -> Bool {
  @nasal_marks.has(mark) or @tone_marks.has(mark)
}

pub type MarkKind = nasal | tone

// Both kinds, beginning with the one that's weighed first.
pub fn Convention.mark_kinds(self) -> [MarkKind; 2] {
  match @mark_order {
    :nasal_first => [:nasal, :tone]
    :tone_first => [:tone, :nasal]
  }
}

pub fn Convention.marks(self, kind: MarkKind) -> [Char] {
  if kind == :nasal { @nasal_marks } else { @tone_marks }
}

pub fn Convention.counts_as(self, kind: MarkKind) -> Accents {
  if kind == :nasal { @nasal } else { @tone }
}
