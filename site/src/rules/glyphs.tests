fn texts(spelling: Str) -> List<Text> { glyphs_of(spelling).map(glyph => glyph.text) }

expect texts("").is_empty()
expect texts("pɨ\u{303}\u{301}'á") == ["p", "ɨ\u{303}\u{301}", "'", "á"]

test "a mark with nothing before it is a glyph of its own" {
  expect texts("\u{301}a") == ["\u{301}", "a"]
}

test "an accent has one shape, however it was typed" {
  typed = each("\u{e3}", "a\u{303}", "\u{c3}")
  expect glyphs_of(typed).map(glyph => glyph.shape) == [Shape { base: 'a', marks: ['\u{303}'] }]
}

test "capitals are known beyond ASCII" {
  expect glyphs_of("ƗɨÑ'").map(glyph => glyph.is_capital) == [true, false, true, false]
}

test "any text is cut into glyphs without a panic" (spelling: Text) {
  expect texts(spelling).join("") == spelling
}
