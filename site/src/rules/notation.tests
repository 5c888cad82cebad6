test "bars become breaks, counted in glyphs" {
  expect parse_word(" a\u{303}t|s|ha ") == Word { spelling: "a\u{303}tsha", breaks: [2, 3] }
}

test "a stray bar is kept" {
  spelling = each("|a", "a|", "a||b", "|")
  expect parse_word(spelling) == Word { spelling }
}

test "nothing inside a word is lost on the way in and out" (parts: List<Text>) {
  typed = parts.join("|")
  expect write_word(parse_word(typed)) == unicode.trim(typed)
}

test "a list can be typed, or pasted from a spreadsheet" {
  lines = parse_lines("\u{feff}pat|sa = a path = a way\r\n\r\n  \nwasi ɨra\tone = two\rka=ru")
  expect write_lines(lines) == "pat|sa\ta path = a way\nwasi ɨra\tone = two\nka=ru\t\n"
  expect parse_lines(write_lines(lines)) == lines
}

test "a row with a meaning and no word adds no word" {
  expect parse_lines(each("\tcanoe", " \tcanoe\tnoun", " = canoe", "= canoe")).is_empty()
}

test "a meaning that's left blank adds nothing to the spelling" {
  expect write_lines(parse_lines("ngawa = \nka =\n=ru\npa=")) == "ngawa\t\nka\t\n=ru\t\npa=\t\n"
}

test "a spreadsheet's meaning of several lines stays with its word" {
  expect write_lines(parse_lines("pa\t\"sun\nday\r\n\"\"time\"\"\"\tnoun\r\nka\tfish"))
    == "pa\tsun day \"time\"\tnoun\nka\tfish\n"
}
