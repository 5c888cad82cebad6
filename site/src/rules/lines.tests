test "a list can be typed, or pasted from a spreadsheet" {
  lines = parse_lines("\u{feff}pat|sa = a path = a way\r\n\r\n  \nwasi ɨra\tone = two\rka=ru")
  expect write_lines(lines) == "pat|sa\ta path = a way\nwasi ɨra\tone = two\nka=ru\t\n"
  expect parse_lines(write_lines(lines)) == lines
}

test "a row with a meaning and no word adds no word" {
  expect parse_lines(each("\tcanoe", " \tcanoe\tnoun", " = canoe", "= canoe")).is_empty()
}

test "a meaning that's left blank adds nothing to the spelling" {
  expect write_lines(parse_lines("ngawa = \nka =\n=ru\npa=")) == "ngawa\t\nka\t\n=ru\t\npa=\t\n"
}

test "a blank cell doesn't hide an equals sign, unless its tab touches the sign" {
  expect listed("ka = sea\t \nma = \t\nri =\t") == "ka: sea, ma: , ri =: "
}

test "a spreadsheet's meaning of several lines stays with its word" {
  expect write_lines(parse_lines("pa\t\"sun\nday\r\n\"\"time\"\"\"\tnoun\r\nka\tfish"))
    == "pa\tsun day \"time\"\tnoun\nka\tfish\n"
}

const word_cells: List<Text> = ["", "ka", "t|sa", "wasi yura", "=ru", "pa=", `"a`, `a"`, `"a"`]

// Each meaning is given as a spreadsheet copies it, and then as it should be listed.
const meaning_cells: List<(Text, Text)> = [
  ("", ""),
  (" sun ", "sun"),
  ("one = two", "one = two"),
  (`5" nail`, `5" nail`),
  (`"big" one`, `"big" one`),
  (`"`, `"`),
  ("\"sun\nday\"", "sun day"),
  ("\"sun\n\"", "sun"),
  ("\"\"\"a\"\"\n\nb = c\nd\"", `"a" b = c d`),
]

test "whichever cells are blank, each word comes in as it was, with its own meaning" (
  rows: List<(u8, u8)>,
  is_typed: Bool,
  ending: u8,
) {
  var text = "", wanted = List<(Text, Text)>()
  for (word_at, meaning_at) in rows {
    word = word_cells[Int(word_at) % word_cells.size]
    (copied, meaning) = meaning_cells[Int(meaning_at) % meaning_cells.size]
    text.add(if is_typed { "{word} = {meaning}" } else { "{word}\t{copied}" })
    text.add(["\n", "\r\n", "\r"][ending % 3])
    if not word.is_empty() { wanted.push((word, meaning)) }
  }

  expect parse_lines(text).map(line => (write_word(line.word), line.meaning)) == wanted
}

const meaning_lines: List<Text> = ["", "sea", "b = c", `"big"`, `5" nail`, `"`]

// A meaning's cell, of one to four lines.
type Cell = List<u8> where 1 <= it.size <= 4

// A spreadsheet gives each row as many columns, and only quotes a cell that has several lines.
test "whatever lines a spreadsheet's meanings have, each is put on one, beside its word" (
  rows: List<(u8, Cell)>,
  has_notes: Bool,
  ending: u8,
) {
  (note, line_end) = (if has_notes { "\tnoun" } else { "" }, ["\n", "\r\n", "\r"][ending % 3])
  var text = "pa\tsun{note}{line_end}", wanted: List<(Text, Text)> = [("pa", "sun{note}")]
  var was_wordless = false
  for (word_at, cell) in rows {
    word = word_cells[1 + Int(word_at) % (word_cells.size - 1)]
    lines = cell.map(at => meaning_lines[Int(at) % meaning_lines.size])

    // This row could be the very text of another list, as the next test shows.
    if was_wordless and word == `a"` { continue }
    was_wordless = lines is ["", _, ..] and lines.all(it => it.is_empty() or it == `"`)

    copied: Text = if lines is [only] { only } else { "\"{lines.join("\n").replace(`"`, `""`)}\"" }
    text.add("{word}\t{copied}{note}{line_end}")
    wanted.push((word, unicode.trim("{lines.filter(it => not it.is_empty()).join(" ")}{note}")))
  }

  expect parse_lines(text).map(line => (write_word(line.word), line.meaning)) == wanted
  expect read_paste(text).leftovers == Leftovers {}
}

test "a blank meaning of two lines, and then a\", can't be told from a ditto mark and a tall word" {
  text = "ka\t\"\n\"\na\"\tone"
  expect listed(text) == `ka: "` and read_paste(text).leftovers.text == "\"\na\"\tone"
}

// These are words' cells of several lines, as a spreadsheet copies them.
const tall_cells: List<Text> = [
  "\"acha\naha\"",
  "\"\nacha\"",
  "\"acha\n\"",
  "\"a\n\nb\nc=d\"",
  "\"\"\"a\"\"\n\"\"b\"\"\"",
]

test "a row whose word has several lines is left just as it was, and every other comes in" (
  rows: List<(u8, u8)>,
  ending: u8,
) {
  line_end = ["\n", "\r\n", "\r"][ending % 3]
  cells = word_cells + tall_cells
  var text = "", wanted = List<(Text, Text)>(), left = List<Text>()
  for (word_at, meaning_at) in rows {
    word = cells[Int(word_at) % cells.size]
    (copied, meaning) = meaning_cells[Int(meaning_at) % meaning_cells.size]
    row = "{word}\t{copied}".replace("\n", line_end)
    text.add("{row}{line_end}")
    if tall_cells.has(word) {
      left.push(row)
    } else if not word.is_empty() {
      wanted.push((word, meaning))
    } else if not meaning.is_empty() {
      left.push("\t{meaning}")
    }
  }

  expect parse_lines(text).map(line => (write_word(line.word), line.meaning)) == wanted
  leftovers = read_paste(text).leftovers
  expect (leftovers.text.strip_suffix("\n") else leftovers.text) == left.join("\n")
  expect leftovers.has_tall_word == left.any(row => row.starts_with(`"`))
  expect leftovers.has_wordless_line == left.any(row => row.starts_with("\t"))

  // Pressing the button again adds nothing, and loses nothing.
  expect read_paste(leftovers.text) == Paste { lines: [], leftovers }
}

test "a meaning of several lines may have quotes that aren't doubled, but a word may not" {
  expect listed("ka\t\"a \"big\"\nsea\"") == `ka: a "big" sea`
  expect words_in("\"a \"big\"\nsea\"\tone") == `"a "big", sea"`
}

test "a stray quote before a cell of several lines isn't taken for its start" {
  text = "\"aki\n\"acha\naha\"\taxe"
  expect words_in(text) == `"aki` and read_paste(text).leftovers.text == "\"acha\naha\"\taxe"
}

fn words_in(text: Str) -> Text { parse_lines(text).map(line => line.word.spelling).join(", ") }

// In each of these, some part of the rule for a cell of several lines isn't met.
test words_in {
  " \"a\nb\"\tone"      => `"a, b"`
  "\"a = one\nb\"\ttwo" => `"a, b"`
  "\"a\nb = c\"\tone"   => `"a, b = c"`
  "\"a\tone\nb\"\ttwo"  => `"a, b"`
  "\"a\"\tone"          => `"a"`
  "\"a\"\n\"b\"\tone"   => `"a", "b"`
  "\"a\nb\"\nc\tone"    => `"a, b", c`
  "\"a\nb\" \tone"      => `"a, b"`
  "\"a\nb\"\"\tone"     => `"a, b""`
  "\"a\nb\""            => `"a, b"`
  "\"a\nb\tone"         => `"a, b`
}

fn listed(text: Str) -> Text {
  parse_lines(text).map(line => "{line.word.spelling}: {line.meaning}").join(", ")
}

// Each of these has a quote that ends a line, and a later one that might close it.
test listed {
  "ka\t\"\nsea\nwave\"\tnoun"      => "ka: sea wave\tnoun"
  "ka\t\"\nsea\"\tnoun\nma\tarm\t" => "ka: sea\tnoun, ma: arm"
  "ka\t\"\nuka\"\ttwo"             => `ka: ", uka": two`
  "ka\tsea\t\"\nuka\"\ttwo\tnoun"  => "ka: sea\t\", uka\": two\tnoun"
  "ka\t\"\nma = arm\nri = \""      => `ka: ", ma: arm, ri: "`
}
