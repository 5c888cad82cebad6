// Reads and writes a list of words, as it's typed or as a spreadsheet copies it.
//
// A row's cells have tabs between them. A tall cell is one that has several lines, and a
// spreadsheet puts quotes round it and doubles those inside. This isn't left to a CSV reader, since
// any other quote may be part of a word and has to stay.
import unicode

import ./notation { parse_word, write_word }
import ./splitting { Word }

pub data Line { word: Word, meaning: Text }

// A row that can't be added. A tall word may be one word or two, so its row isn't read at all.
type Leftover = wordless(meaning: Text) | tall_word(typed: Text)

// `text` has those rows, written so that they can go back into the form.
pub data Leftovers { text: Text = "", has_wordless_line: Bool = false, has_tall_word: Bool = false }

// Each row is in one of these, unless it's blank.
pub data Paste { lines: List<Line>, leftovers: Leftovers }

pub fn write_lines(lines: [Line]) -> Text {
  lines.map(line => "{write_word(line.word)}\t{line.meaning}\n").join("")
}

pub fn parse_lines(typed: Str) -> List<Line> { read_paste(typed).lines }

pub fn read_paste(typed: Str) -> Paste {
  // One byte replaces one, so an offset into `text` also fits `typed`. A \r\n becomes a line's end
  // and a blank line, which is skipped.
  text = typed.replace("\r", "\n")
  most_tabs = text.lines().map(line => line.bytes.count(byte => byte == '\t')).max() else 0

  var lines = List<Line>(), left = List<Leftover>(), start = 0
  while start < text.size {
    cells = first_row(text[start..], most_tabs)
    end = start + cells.sum(cell => cell.size) + cells.size - 1
    if is_tall(cells[0]) {
      left.push(:tall_word(typed[start..end]))
    } else {
      line = line_of(cells)
      if not line.word.spelling.is_empty() {
        lines.push(line)
      } else if not line.meaning.is_empty() {
        left.push(:wordless(line.meaning))
      }
    }

    start = end + 1
  }

  Paste { lines, leftovers: leftovers_of(left) }
}

fn leftovers_of(rows: [Leftover]) -> Leftovers {
  written = rows.map(row => match row {
    :wordless(meaning) => "\t{meaning}"
    :tall_word(typed) => typed
  })

  // A line is ended as `write_lines` would end it, but nothing is added after what's kept as typed.
  ending = if rows.last() is some(:wordless(_)) { "\n" } else { "" }
  Leftovers {
    text: written.join("\n") + ending,
    has_wordless_line: rows.any(row => row is :wordless(_)),
    has_tall_word: rows.any(row => row is :tall_word(_)),
  }
}

// The meaning is in the cells after the word or, if those are blank, after " = ".
fn line_of(cells: [Str]) -> Line {
  later_cells = cells[1..].map(on_one_line).join("\t")
  meaning = unicode.trim(later_cells)
  if not meaning.is_empty() { return Line { word: parse_word(cells[0]), meaning } }

  // Either end of the row will do for a space beside the equals sign, but a tab won't.
  padded = if cells.size == 1 { " {cells[0]} " } else { " {cells[0]}" }
  (word, rest) = padded.cut_text(" = ")
  Line { word: parse_word(word), meaning: unicode.trim(rest else "") }
}

fn on_one_line(cell: Str) -> Text {
  if not is_tall(cell) { return cell }
  inside_quotes(cell).lines().filter(line => not line.is_blank()).join(" ").replace(`""`, `"`)
}

fn is_tall(cell: Str) -> Bool { cell.has('\n') }

fn inside_quotes(cell: Str) -> Str { cell[1..cell.size - 1] }

// The cells of the row that `text` begins with, just as they're written. The functions below also
// get all the rest of the text, and look at how it begins.
fn first_row(text: Str, most_tabs: Int) -> List<Str> {
  var cells: List<Str> = [tall_word(text) else short_cell(text)]
  var end = cells[0].size
  while text[end..].strip_prefix("\t") is some(rest) {
    cell = tall_meaning(rest, cells.size >= most_tabs) else short_cell(rest)
    cells.push(cell)
    end += 1 + cell.size
  }

  cells
}

const cell_ends = ascii_set("\t\n")

fn short_cell(text: Str) -> Str { text[..(text.bytes.find_in(cell_ends) else text.size)] }

// A tall cell has no tab, and ends with the first line on which its quotes pair up.
fn tall_cell(text: Str) -> Str? {
  if not text.starts_with(`"`) { return none }

  var size = 0, is_open = false
  for byte in text.bytes {
    if byte == '\t' or (byte == '\n' and not is_open) { break }
    if byte == '"' { is_open = not is_open }
    size += 1
  }

  cell = text[..size]
  if is_tall(cell) and not is_open and cell.ends_with(`"`) { cell } else { none }
}

// Typed words may have quotes of their own, so this has to be just what a spreadsheet would write.
fn tall_word(text: Str) -> Str? {
  cell = try tall_cell(text)
  has_next_cell = text[cell.size..].starts_with("\t")
  has_lone_quote = inside_quotes(cell).replace(`""`, "").has('"')
  if has_next_cell and not has_lone_quote and not cell.contains(" = ") { cell } else { none }
}

// A quote that ends a line may open a meaning that begins with a line break, or be a ditto mark.
// `is_row_full` says that no line has more tabs than this row has had.
fn tall_meaning(text: Str, is_row_full: Bool) -> Str? {
  cell = try tall_cell(text)
  next_lines = text.strip_prefix("\"\n") else return cell

  // One ditto mark isn't closed by another that's typed on a later line. And a spreadsheet's rows
  // all have as many cells, so a full one can end here if another follows.
  is_ditto = cell.ends_with(` = "`) or (is_row_full and begins_with_row(next_lines))
  if is_ditto { none } else { cell }
}

fn begins_with_row(text: Str) -> Bool {
  first = text.trim_start()
  first.cut('\n').0.has('\t') or tall_word(first) is not none
}
