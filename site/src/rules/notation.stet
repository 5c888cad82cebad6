// Reads and writes words as plain text, where a bar marks a break, as in pat|sa.
import unicode

import ./glyphs { Glyph, glyphs_of, spelled }
import ./splitting { Word }

pub const break_sign = "|"

pub data Line { word: Word, meaning: Text }

pub fn parse_word(text: Str) -> Word {
  // Between the trimmed ends, all that's taken out is one bar for each break.
  spec typed = unicode.trim(text).bytes
  claim without_bars(result.spelling.bytes) == without_bars(typed)
  claim result.spelling.size + result.breaks.size == typed.size

  glyphs = glyphs_of(unicode.trim(text))
  var word = Word { spelling: "" }
  for at, glyph in glyphs {
    invariant without_bars(word.spelling.bytes) == without_bars(spelled(glyphs[..at]))
    invariant word.spelling.size + word.breaks.size == spelled(glyphs[..at]).size

    if is_break(glyphs, at) {
      word.breaks.push(at - word.breaks.size)
    } else {
      word.spelling.add(glyph.text)
    }
  }

  word
}

pub spec fn without_bars(bytes: [u8]) -> [u8] { bytes.filter(byte => byte != '|') }

// A bar that doesn't stand between two other glyphs stays in the spelling, and so gets flagged.
fn is_break(glyphs: [Glyph], at: Size) -> Bool {
  0 < at < glyphs.size - 1
    and glyphs[at].text == break_sign
    and glyphs[at - 1].text != break_sign
    and glyphs[at + 1].text != break_sign
}

pub fn write_word(word: Word) -> Text {
  var text = ""
  for at, glyph in glyphs_of(word.spelling) {
    if word.breaks.has(at) { text.add(break_sign) }
    text.add(glyph.text)
  }

  text
}

// A line has a word, and may have its meaning after " = ", or after a tab as a spreadsheet pastes
// it.
pub fn parse_lines(text: Str) -> List<Line> {
  all_lines(text).filter(line => not line.word.spelling.is_empty())
}

// The lines that `parse_lines` leaves out, apart from blank ones.
pub fn wordless_lines(text: Str) -> List<Line> {
  all_lines(text).filter(line => line.word.spelling.is_empty() and not line.meaning.is_empty())
}

fn all_lines(text: Str) -> List<Line> {
  var joined = ""
  for at, stretch in text.replace("\r", "\n").split('\t').list() {
    joined.add(if at == 0 { stretch } else { "\t{with_cell_on_one_line(stretch)}" })
  }

  joined.lines().map(parse_line)
}

// A spreadsheet puts quotes round a cell that has several lines, and `text` may begin with one.
// This isn't left to a CSV reader, since any other quote may be part of a word and has to stay.
fn with_cell_on_one_line(text: Str) -> Text {
  lines = text.split('\n').list()
  if lines[0].bytes is not ['"', _, ..] or not has_unpaired_quote(lines[0]) { return text }
  size = 2 + (lines[1..].find_where(has_unpaired_quote) else return text)
  quoted = lines[..size].join("\n")
  cell = quoted[1..].strip_suffix(`"`) else return text
  cell.lines().filter(line => not line.is_blank()).join(" ").replace(`""`, `"`)
    + text[quoted.size..]
}

fn has_unpaired_quote(line: Str) -> Bool { line.bytes.count(byte => byte == '"') % 2 == 1 }

fn parse_line(typed: Str) -> Line {
  // With a space at each end, the equals sign is found even if one side of it is blank.
  line = " {typed} "
  has_columns = typed.cut('\t').1 is some(rest) and not unicode.trim(rest).is_empty()
  (word, meaning) = line.cut_text(if has_columns { "\t" } else { " = " })
  Line { word: parse_word(word), meaning: unicode.trim(meaning else "") }
}

pub fn write_lines(lines: [Line]) -> Text {
  lines.map(line => "{write_word(line.word)}\t{line.meaning}\n").join("")
}
