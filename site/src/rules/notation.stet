// Reads and writes words as plain text, where a bar marks a break, as in pat|sa.
import unicode

import ./glyphs { Glyph, glyphs_of, spelled }
import ./splitting { Word }

pub const break_sign = "|"

pub fn parse_word(text: Str) -> Word {
  // Between the trimmed ends, all that's taken out is one bar for each break.
  spec typed = unicode.trim(text).bytes
  claim without_bars(result.spelling.bytes) == without_bars(typed)
  claim result.spelling.size + result.breaks.size == typed.size

  glyphs = glyphs_of(unicode.trim(text))
  var word = Word { spelling: "" }
  for at, glyph in glyphs {
    invariant without_bars(word.spelling.bytes) == without_bars(spelled(glyphs[..at]))
    invariant word.spelling.size + word.breaks.size == spelled(glyphs[..at]).size

    if is_break(glyphs, at) {
      word.breaks.push(at - word.breaks.size)
    } else {
      word.spelling.add(glyph.text)
    }
  }

  word
}

pub spec fn without_bars(bytes: [u8]) -> [u8] { bytes.filter(byte => byte != '|') }

// A bar that doesn't stand between two other glyphs stays in the spelling, and so gets flagged.
fn is_break(glyphs: [Glyph], at: Size) -> Bool {
  0 < at < glyphs.size - 1
    and glyphs[at].text == break_sign
    and glyphs[at - 1].text != break_sign
    and glyphs[at + 1].text != break_sign
}

pub fn write_word(word: Word) -> Text {
  var text = ""
  for at, glyph in glyphs_of(word.spelling) {
    if word.breaks.has(at) { text.add(break_sign) }
    text.add(glyph.text)
  }

  text
}
