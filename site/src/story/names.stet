// What the page calls passes, marks and pieces.
import unicode

import ../rules/alphabet { Alphabet }
import ../rules/glyphs { is_mark }
import ../rules/splitting { Piece }
import ../rules/weighing { Outside, Pass, accents, end_of, own_letter_marks }

pub table pass_name(pass: Pass) -> Str {
  :letters  => "Letters"
  :nasal    => "Nasal marks"
  :tone     => "Tone marks"
  :glottal  => "Glottal stops"
  :capitals => "Capitals"
  :affixes  => "Affixes"
}

pub table outside_name(outside: Outside) -> Str {
  :nowhere  => "bare"
  :at_end   => "at the end"
  :at_start => "at the start"
  :at_both  => "at both ends"
}

pub fn mark_name(mark: Char) -> Text {
  match mark {
    '\u{300}' => "grave"
    '\u{301}' => "acute"
    '\u{302}' => "circumflex"
    '\u{303}' => "tilde"
    '\u{304}' => "macron"
    '\u{308}' => "two dots"
    '\u{30c}' => "caron"
    '\u{323}' => "dot below"
    '\u{328}' => "ogonek"
    '\u{331}' => "line below"
    else => "◌{mark}"
  }
}

// Shows a character that would otherwise be invisible, or would land on its neighbour.
pub fn visible(text: Str) -> Text {
  var shown = "", has_base = false
  for character in text.chars {
    if not unicode.is_printable(character) or unicode.is_default_ignorable(character) {
      shown.add("U+{Int(character).hex(4).upper_ascii()}")
      has_base = false
      continue
    }

    if is_mark(character) and not has_base { shown.add("◌") }
    shown.push_char(if character == ' ' { '␣' } else { character })
    has_base = true
  }

  shown
}

pub fn dotted(pieces: [Piece]) -> Text { pieces.map(piece => visible(piece.text())).join("·") }

// Says in a word or two what a pass sees in a piece.
pub fn caption(piece: Piece, pass: Pass, alphabet: Alphabet) -> Text {
  match pass {
    :letters => letter_caption(piece, alphabet)
    :nasal => marks_caption(piece, alphabet.convention.nasal_marks, alphabet) else "unmarked"
    :tone => marks_caption(piece, alphabet.convention.tone_marks, alphabet) else "no tone"
    :glottal => stop_caption(piece, alphabet.convention.glottal_signs)
    :capitals => case_caption(piece)
    :affixes if piece.kind != :space => "in the word"
    :affixes => outside_name(end_of(piece))
  }
}

fn letter_caption(piece: Piece, alphabet: Alphabet) -> Text {
  marks = own_letter_marks(alphabet.convention).flat_map(kind => kind)
  added = marks_caption(piece, marks, alphabet).map(names => " + {names}") else ""
  match piece.kind {
    :letter(rank) => "letter {rank + 1}{added}"
    :glottal => "glottal stop"
    :space => if piece.text() == "-" { "hyphen" } else { "space" }
    :undeclared => "undeclared{added}"
  }
}

// A long letter's glyphs are named in turn, since it matters which of them has the mark.
fn marks_caption(piece: Piece, declared: [Char], alphabet: Alphabet) -> Text? {
  found = accents(piece, alphabet).map(marks => marks.filter(mark => declared.has(mark)))
  if found.all(marks => marks.is_empty()) { return none }
  names = found.map(marks => marks.map(mark_name).join(" + "))
  names.map(name => if name.is_empty() { "none" } else { name }).join(", ")
}

fn stop_caption(piece: Piece, signs: [Char]) -> Text {
  has_sign = piece.glyphs.any(glyph => signs.has(glyph.shape.base))
  match piece.kind {
    :glottal => "glottal stop"
    :letter(_) if has_sign => "counted as a letter"
    :undeclared if has_sign => "undeclared"
    else => "no stop"
  }
}

fn case_caption(piece: Piece) -> Text {
  if piece.glyphs.all(glyph => not glyph.is_capital) { return "small" }
  piece.glyphs.map(glyph => if glyph.is_capital { "capital" } else { "small" }).join(", ")
}
