// Reads and writes words as plain text, where a bar marks a break, as in pat|sa.
import unicode

import ./glyphs { Glyph, glyphs_of, spelled }
import ./splitting { Word }

pub const break_sign = "|"

pub data Line { word: Word, meaning: Text }

// A tall cell is one that has several lines. A tall word may be one word or two, so it isn't read.
type Row = line(Line) | tall_word(typed: Text)

pub data Leftovers { text: Text = "", has_wordless_line: Bool = false, has_tall_word: Bool = false }

pub fn parse_word(text: Str) -> Word {
  // Between the trimmed ends, all that's taken out is one bar for each break.
  spec typed = unicode.trim(text).bytes
  claim without_bars(result.spelling.bytes) == without_bars(typed)
  claim result.spelling.size + result.breaks.size == typed.size

  glyphs = glyphs_of(unicode.trim(text))
  var word = Word { spelling: "" }
  for at, glyph in glyphs {
    invariant without_bars(word.spelling.bytes) == without_bars(spelled(glyphs[..at]))
    invariant word.spelling.size + word.breaks.size == spelled(glyphs[..at]).size

    if is_break(glyphs, at) {
      word.breaks.push(at - word.breaks.size)
    } else {
      word.spelling.add(glyph.text)
    }
  }

  word
}

pub spec fn without_bars(bytes: [u8]) -> [u8] { bytes.filter(byte => byte != '|') }

// A bar that doesn't stand between two other glyphs stays in the spelling, and so gets flagged.
fn is_break(glyphs: [Glyph], at: Size) -> Bool {
  0 < at < glyphs.size - 1
    and glyphs[at].text == break_sign
    and glyphs[at - 1].text != break_sign
    and glyphs[at + 1].text != break_sign
}

pub fn write_word(word: Word) -> Text {
  var text = ""
  for at, glyph in glyphs_of(word.spelling) {
    if word.breaks.has(at) { text.add(break_sign) }
    text.add(glyph.text)
  }

  text
}

// A line has a word, and may have its meaning after " = ", or after a tab as a spreadsheet pastes
// it.
pub fn parse_lines(text: Str) -> List<Line> {
  rows_of(text).filter_map(row => match row {
    :line(line) if not line.word.spelling.is_empty() => some(line)
    else => none
  })
}

// The rows that `parse_lines` leaves out, apart from blank ones.
pub fn leftovers_of(text: Str) -> Leftovers {
  var left = Leftovers {}, line_break = ""
  for row in rows_of(text) {
    match row {
      :tall_word(typed) => {
        left.text.add("{line_break}{typed}")
        left.has_tall_word = true
        line_break = "\n"
      }
      :line(line) => if line.word.spelling.is_empty() and not line.meaning.is_empty() {
        left.text.add("{line_break}{write_lines([line])}")
        left.has_wordless_line = true
        line_break = ""
      }
    }
  }

  left
}

fn rows_of(typed: Str) -> List<Row> {
  text = typed.replace("\r", "\n")
  most_tabs = text.lines().map(line => line.bytes.count(byte => byte == '\t')).max() else 0
  var rows = List<Row>(), start = 0
  while start < text.size {
    word_size = tall_word_size(text[start..])
    end = row_end(text, start + (word_size else 0), most_tabs)
    if word_size is none {
      cells = text[start..end].split('\t').list().map(on_one_line)
      rows.push(:line(parse_line(cells.join("\t"))))
    } else {
      rows.push(:tall_word(typed[start..end]))
    }

    start = end + 1
  }

  rows
}

// A row ends with its line, unless that's in the middle of a tall meaning.
fn row_end(text: Str, from: Size, most_tabs: Int) -> Size {
  var end = from, tabs = 0
  while end < text.size and text[end] != '\n' {
    end += 1
    if text[end - 1] != '\t' { continue }
    tabs += 1

    // A quote that ends a line may be a ditto mark, or open a meaning that begins with a line
    // break. A spreadsheet's rows all have as many cells, so a full one can end here if another
    // follows.
    is_ditto =
      tabs >= most_tabs and text[end..].strip_prefix("\"\n") is some(rest) and begins_with_row(rest)
    if not is_ditto { end += tall_meaning_size(text[end..].cut('\t').0) else 0 }
  }

  end
}

fn begins_with_row(text: Str) -> Bool {
  first = text.trim_start()
  first.cut('\n').0.has('\t') or tall_word_size(first) is not none
}

// A spreadsheet puts quotes round a tall cell, and doubles those inside it. `text` may begin with
// one. This isn't left to a CSV reader, since any other quote may be part of a word and has to
// stay.
fn tall_word_size(text: Str) -> Size? {
  if not text.starts_with(`"`) { return none }

  // Each turn takes a quote and all up to the next, so a doubled one doesn't close the cell.
  var size = 0
  while text[size..].starts_with(`"`) { size += 2 + (try text[size + 1..].find('"')) }

  cell = text[..size]
  is_one_cell = text[size..].starts_with("\t") and not cell.has('\t') and not cell.contains(" = ")
  if is_one_cell and cell.has('\n') { size } else { none }
}

// `text` runs from one tab to the next.
fn tall_meaning_size(text: Str) -> Size? {
  lines = text.split('\n').list()
  if not text.starts_with(`"`) or not has_unpaired_quote(lines[0]) { return none }
  cell = lines[..2 + (try lines[1..].find_where(has_unpaired_quote))].join("\n")

  // One ditto mark isn't closed by another that's typed on a later line.
  are_dittos = lines[0] == `"` and cell.ends_with(` = "`)
  if cell.ends_with(`"`) and not are_dittos { cell.size } else { none }
}

fn on_one_line(cell: Str) -> Text {
  if not cell.has('\n') { return cell }
  cell[1..cell.size - 1].lines().filter(line => not line.is_blank()).join(" ").replace(`""`, `"`)
}

fn has_unpaired_quote(line: Str) -> Bool { line.bytes.count(byte => byte == '"') % 2 == 1 }

fn parse_line(typed: Str) -> Line {
  // With a space at each end, the equals sign is found even if one side of it is blank.
  line = " {typed} "
  has_columns = typed.cut('\t').1 is some(rest) and not unicode.trim(rest).is_empty()
  (word, meaning) = line.cut_text(if has_columns { "\t" } else { " = " })
  Line { word: parse_word(word), meaning: unicode.trim(meaning else "") }
}

pub fn write_lines(lines: [Line]) -> Text {
  lines.map(line => "{write_word(line.word)}\t{line.meaning}\n").join("")
}
