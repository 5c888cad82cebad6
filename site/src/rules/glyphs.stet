// A glyph is one character as a reader sees it: a base, with whatever marks are written on it.
import unicode

// What a glyph is, apart from its case and from whether its marks were typed separately.
pub data Shape { base: Char, marks: List<Char> }

pub fn Shape.count(self, mark: Char) -> Int { @marks.count(other => other == mark) }

pub fn Shape.codes(self) -> List<Int> { ([@base] + @marks).map(character => Int(character)) }

pub fn Shape.text(self) -> Text { ([@base] + @marks).map(character => "{character}").join("") }

// `text` is exactly what was typed.
pub data Glyph { text: Text, shape: Shape, is_capital: Bool }

pub fn is_mark(character: Char) -> Bool { unicode.mark_category(character) is not none }

// Keyboards store an accent in different ways, which nobody can see. So two texts count as the same
// if this is the same for both.
pub fn as_seen(text: Str) -> Text { unicode.nfc(text) }

// Marks are taken off before the case is changed, or İ would lose its dot.
pub fn small_form(text: Str) -> Text { unicode.nfc(unicode.lower_simple(unicode.nfd(text))) }

pub spec fn spelled(glyphs: [Glyph]) -> [u8] { glyphs.flat_map(glyph => glyph.text.bytes) }

pub fn glyphs_of(spelling: Str) -> List<Glyph> {
  claim spelled(result) == spelling.bytes

  var glyphs = List<Glyph>(), start = 0
  while start < spelling.size {
    end = start + first_glyph_size(spelling[start..])
    glyphs.push(read_glyph(spelling[start..end]))
    start = end
  }

  glyphs
}

// A spelling apart from its marks and capitals.
pub fn bases_of(spelling: Str) -> List<Char> { glyphs_of(spelling).map(glyph => glyph.shape.base) }

fn first_glyph_size(text: Str) -> Size {
  for (offset, character) in unicode.char_indices(text) {
    if offset > 0 and not is_mark(character) { return offset }
  }

  text.size
}

fn read_glyph(text: Str) -> Glyph {
  var marks = unicode.nfd(text).chars.list()
  base = marks.remove(0)
  Glyph {
    text,
    shape: Shape { base: unicode.lower_char(base), marks },
    is_capital: unicode.lower_char(base) != base,
  }
}
