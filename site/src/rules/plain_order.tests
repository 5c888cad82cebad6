// A plain way to say which of two words comes first, and in which pass. It has no weights or keys,
// and shares no code with the real one.
import ./alphabet { Alphabet }
import ./comparing { Order, steps }
import ./convention {
  Accents, Affixes, Capitals, Convention, Direction, Glottal, MarkOrder, Spaces,
}
import ./notation { parse_word }
import ./plain_splitting { PlainPiece, acute, grave, ogonek, plain_split, tilde }
import ./weighing { Pass, passes, read_word }

// The pass is none if the words tie.
pub fn plain_order(
  first: [PlainPiece],
  second: [PlainPiece],
  convention: Convention,
) -> (Order, Pass?) {
  var tried: List<Pass> = [:letters]
  tried += mark_passes(:tie_break, convention)
  if convention.glottal == :tie_break { tried.push(:glottal) }
  tried.push(:capitals)
  if convention.affixes == :by_letters { tried.push(:affixes) }

  for pass in tried {
    (a, b) = (seen(first, pass, convention), seen(second, pass, convention))
    order = match pass {
      :letters => by_letters(a, b, convention)
      :nasal | :tone => by_marks(a, b, pass, convention.direction, convention)
      :glottal => compared(a.map(it => it.kind == :glottal), b.map(it => it.kind == :glottal))
      :capitals if convention.capitals == :small_first => compared(cases(a), cases(b))
      :capitals => compared(cases(b), cases(a))
      :affixes => compared(loose_ends(first), loose_ends(second))
    }

    if order != :tie { return (order, pass) }
  }

  (:tie, none)
}

fn compared<T: Ordered>(a: T, b: T) -> Order {
  if a < b { :first } else if b < a { :second } else { :tie }
}

fn mark_passes(choice: Accents, convention: Convention) -> List<Pass> {
  both: List<Pass> = if convention.mark_order == :nasal_first {
    [:nasal, :tone]
  } else {
    [:tone, :nasal]
  }

  both.filter(pass => choice == (if pass == :nasal { convention.nasal } else { convention.tone }))
}

fn seen(pieces: [PlainPiece], pass: Pass, convention: Convention) -> List<PlainPiece> {
  hides_stops = convention.glottal == :ignored
    or (convention.glottal == :tie_break and pass is not :glottal | :capitals)
  trimmed(pieces, convention)
    .filter(it => not (it.kind == :glottal and hides_stops))
    .filter(it => not (it.kind == :space and convention.spaces == :ignored))
}

// The word from its first letter to its last, if that's how it is filed.
pub fn trimmed(pieces: [PlainPiece], convention: Convention) -> List<PlainPiece> {
  if convention.affixes == :as_written or pieces.all(it => it.kind == :space) { return pieces }
  var kept: List<PlainPiece> = pieces
  while kept[0].kind == :space { kept.remove(0) }

  while kept[kept.size - 1].kind == :space { kept.pop() }

  kept
}

// Whether something is passed over at the start, and whether at the end.
fn loose_ends(pieces: [PlainPiece]) -> (Bool, Bool) {
  if pieces.all(it => it.kind == :space) { return (false, false) }
  (pieces[0].kind == :space, pieces[pieces.size - 1].kind == :space)
}

fn by_letters(first: [PlainPiece], second: [PlainPiece], convention: Convention) -> Order {
  for at in 0..min(first.size, second.size) {
    (a, b) = (first[at], second[at])
    var orders: List<Order> = [compared(place(a, convention), place(b, convention))]
    if a.kind == :undeclared and b.kind == :undeclared {
      orders.push(compared(a.letter[0].base, b.letter[0].base))
      orders.push(compared(a.letter[0].marks, b.letter[0].marks))
    }

    for pass in mark_passes(:own_letter, convention) {
      orders.push(by_marks([a], [b], pass, :from_start, convention))
    }

    if orders.first_where(it => it != :tie) is some(order) { return order }
  }

  compared(first.size, second.size)
}

fn place(piece: PlainPiece, convention: Convention) -> Int {
  match piece.kind {
    :space => -2
    :glottal => if convention.glottal == :last_letter { convention.letters.size } else { -1 }
    :letter(rank) => rank
    :undeclared => convention.letters.size + 1
  }
}

// Marks are read a character at a time, however those are grouped into letters.
fn by_marks(
  first: [PlainPiece],
  second: [PlainPiece],
  pass: Pass,
  direction: Direction,
  convention: Convention,
) -> Order {
  declared = if pass == :nasal { convention.nasal_marks } else { convention.tone_marks }
  (a, b) = (mark_ranks(first, declared), mark_ranks(second, declared))
  if direction == :from_start { compared(a, b) } else { compared(a.reversed(), b.reversed()) }
}

fn mark_ranks(pieces: [PlainPiece], declared: [Char]) -> List<List<Size>> {
  var ranks = List<List<Size>>()
  for piece in pieces {
    for at, part in piece.letter {
      added = piece.written[at].marks.filter(mark => not part.marks.has(mark))
      ranks.push(added.filter_map(mark => declared.find(mark)))
    }
  }

  ranks
}

fn cases(pieces: [PlainPiece]) -> List<Bool> {
  pieces.flat_map(piece => piece.written.map(it => it.is_capital))
}

// Neither the letters nor the marks are in the computer's order.
pub fn with_plain_letters(choices: Convention) -> Convention {
  Convention {
    ..choices,
    letters: ["n", "ñ", "n'", "ɨ", "a", "aa"],
    nasal_marks: [ogonek, tilde],
    tone_marks: [acute, grave],
    glottal_signs: ['\'', '’', 'ꞌ'],
  }
}

fn expect_same_order(typed: [Text], choices: Convention) {
  convention = with_plain_letters(choices)
  alphabet = Alphabet(convention)
  keys = typed.map(text => read_word(parse_word(text), alphabet).sort_key)
  plain = typed.map(text => plain_split(parse_word(text), convention))
  for a in 0..typed.size {
    for b in 0..a {
      last = steps(keys[a], keys[b]).last() else panic("there is always a pass")
      pass: Pass? = if last.order == :tie { none } else { passes(convention)[last.pass] }
      expect (typed[a], typed[b], (last.order, pass))
        == (typed[a], typed[b], plain_order(plain[a], plain[b], convention))
    }
  }
}

// In each group, the choices pull the same few words in different directions.
const close_words: List<Text> = [
  "ana, Ana, anA, ána, aná, àna, ãna, anã, ąna, ãná, ánã, a'na, an|'a, a-na, anaɨ",
  "aa, áa, aá, ãa, aã, ãá, áã, Aa, aA, aan, a|a, a'a, a’á, Ã'a, a a",
  "n, ń, ñ, Ñ\u{301}, n', N’, ń', Ꞌn, 'n, -n, nx, nX, nâ, na, nã\u{301}, ná\u{303}, ná\u{300}, ná",
  "xa, xn, xá, x\u{301}a, x\u{301}n, X\u{300}a, x\u{303}a, x\u{302}n, ân, ấa, á\u{302}a, ấn",
  "n\u{302}a, ñ\u{302}n, ñ\u{303}a, '\u{301}n, '\u{300}a, -\u{301}n, -\u{300}a, a \u{301}n",
  "-na-, -na, na-, na, --na, - na, Na-, -ná, -n-a, -'a, '-a, 'a-, -, --, ', '-, -', '-', -x, x-a",
]

test "every combination of choices orders close words as the plain model does" {
  set_time_limit(120s)
  choices = Convention {
    nasal: each(Accents.all),
    tone: each(Accents.all),
    glottal: each(Glottal.all),
    mark_order: each(MarkOrder.all),
    direction: each(Direction.all),
    capitals: each(Capitals.all),
    spaces: each(Spaces.all),
    affixes: each(Affixes.all),
  }

  for group in close_words {
    expect_same_order(group.split_text(", ").list().map(word => Text(word)), choices)
  }
}

const vowels: List<Text> = [
  "a",
  "á",
  "ã",
  "A",
  "à",
  "ą",
  "Ã",
  "a\u{301}",
  "ã\u{301}",
  "á\u{300}",
  "â",
  "ấ",
]

const joints: List<Text> = [
  "",
  "|",
  "'",
  "-",
  "n",
  "’",
  " ",
  "n'",
  "ń",
  "ñ",
  "x",
  "x\u{301}",
  "x\u{303}",
]

// Words like these often tie, or nearly.
pub data Sketch { start: u8, joint: u8, end: u8, is_longer: Bool, is_suffix: Bool, is_prefix: Bool }

pub fn Sketch.typed(self) -> Text {
  word = "{vowels[Int(@start) % vowels.size]}{joints[Int(@joint) % joints.size]}"
    + "{vowels[Int(@end) % vowels.size]}{if @is_longer { "ɨ" } else { "" }}"
  "{if @is_suffix { "-" } else { "" }}{word}{if @is_prefix { "-" } else { "" }}"
}

test "generated words are ordered as the plain model does" (
  sketches: List<Sketch>,
  choices: Convention,
) {
  set_time_limit(120s)
  expect_same_order(sketches.map(sketch => sketch.typed()), choices)
}
