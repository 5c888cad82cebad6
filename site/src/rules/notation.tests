test "bars become breaks, counted in glyphs" {
  expect parse_word(" a\u{303}t|s|ha ") == Word { spelling: "a\u{303}tsha", breaks: [2, 3] }
}

test "a stray bar is kept" {
  spelling = each("|a", "a|", "a||b", "|")
  expect parse_word(spelling) == Word { spelling }
}

test "nothing inside a word is lost on the way in and out" (parts: List<Text>) {
  typed = parts.join("|")
  expect write_word(parse_word(typed)) == unicode.trim(typed)
}
