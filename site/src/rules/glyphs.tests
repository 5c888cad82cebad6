fn texts(spelling: Str) -> List<Text> { glyphs_of(spelling).map(glyph => glyph.text) }

expect texts("").is_empty()
expect texts("pɨ\u{303}\u{301}'á") == ["p", "ɨ\u{303}\u{301}", "'", "á"]

test "a mark with nothing before it is a glyph of its own" {
  expect texts("\u{301}a") == ["\u{301}", "a"]
}

test "an accent has one shape, however it was typed" {
  typed = each("\u{e3}", "a\u{303}", "\u{c3}")
  expect glyphs_of(typed).map(glyph => glyph.shape) == [Shape { base: 'a', marks: ['\u{303}'] }]
}

test "capitals are known beyond ASCII" {
  expect glyphs_of("ƗɨÑ'").map(glyph => glyph.is_capital) == [true, false, true, false]
}

test "any text is cut into glyphs without a panic" (spelling: Text) {
  expect texts(spelling).join("") == spelling
}

// Splitting goes by a glyph's shape, so whatever the shape leaves out could never be flagged.
test "in all of Unicode, a shape loses nothing but a capital, and that is noted" {
  set_time_limit(120s)
  var misread = ""
  for code in 0..=0x10ffff {
    character = Char.of(u32(code)) else continue
    glyph = read_glyph("{character}")
    var written = unicode.nfd(glyph.text).chars.list()
    if glyph.is_capital { written[0] = unicode.lower_char(written[0]) }
    if written != [glyph.shape.base] + glyph.shape.marks { misread.push_char(character) }
  }

  expect misread == ""
}
