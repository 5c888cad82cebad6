// Says in plain sentences what happens in each frame.
import ../rules/alphabet { Alphabet }
import ../rules/comparing { Step }
import ../rules/convention { Capitals, Convention }
import ../rules/glyphs { glyphs_of }
import ../rules/splitting { Piece, contest, fits, longest_letter }
import ../rules/weighing { Pass, bare_codes, is_backward }
import ./names { caption, outside_name, pass_name, visible }
import ./walk { Frame, Side, Walk }

// What's said is a list of phrases, with a space between each two. A quote is a ‹word› or a part of
// one, with any full stop after it, and the page keeps that on one line.
pub type Phrase = prose(Text) | quote(Text)

pub fn narrate(walk: Walk, frame: Frame) -> List<Phrase> {
  match frame {
    :cut(piece) => {
      sentences = Side.all.filter_map(side => about_cut(walk, side, piece))
      if sentences.first() == sentences.last() { sentences[0] } else { sentences[0] + sentences[1] }
    }
    :weigh(step) => match step.order {
      :tie => about_tie(walk, step)
      :first => about_decision(walk, step, :first, :second)
      :second => about_decision(walk, step, :second, :first)
    }
  }
}

pub fn summary(walk: Walk) -> Text {
  step = walk.last_step()
  if step.order == :tie { return "they tie" }
  winner = walk.word(if step.order == :first { :first } else { :second })
  "{winner.spelling} first, on {subject(walk.passes[step.pass])}"
}

fn quote(text: Str, stop: Str = "") -> Phrase { :quote("‹{text}›{stop}") }

fn quote_piece(piece: Piece, stop: Str = "") -> Phrase { quote(visible(piece.text()), stop: stop) }

fn about_cut(walk: Walk, side: Side, position: Size) -> List<Phrase>? {
  piece = try walk.reading(side).pieces.get(position)
  said: Text = match piece.kind {
    :letter(rank) => return about_letter(walk, side, piece, rank)
    :glottal => "is a glottal stop."
    :space => "is a {caption(piece, :letters, walk.alphabet)}."
    :undeclared => "isn't declared, so it is kept and flagged."
  }

  [quote_piece(piece), :prose(said)]
}

fn about_letter(walk: Walk, side: Side, piece: Piece, rank: Size) -> List<Phrase> {
  word = walk.word(side)
  glyphs = glyphs_of(word.spelling)
  letters = walk.alphabet.convention.letters
  (written, declared) = (quote_piece(piece), quote(letters[rank]))
  if longest_letter(glyphs, piece.start, [], walk.alphabet) is some(longer) and longer != rank {
    return [
      quote(letters[longer]),
      :prose("would fit, but a break is marked, so"),
      written,
      :prose("is taken."),
    ]
  }

  for rival, name in letters {
    if rival == rank or not fits(rival, glyphs, piece.start, word.breaks, walk.alphabet) {
      continue
    }

    (taken, reason) = match contest(rank, rival, glyphs, piece.start, walk.alphabet).advantage {
      :longer => (written, "is longer, so it is taken as one letter.")
      :more_marks => (declared, "has more of these marks, so it is taken.")
      :stacked_alike => (declared, "stacks its marks this way, so it is taken.")
      :earlier => (declared, "is earlier in the alphabet, so it is taken.")
    }

    return [quote(name), :prose("would fit, but"), taken, :prose(reason)]
  }

  if piece.text() == letters[rank] { return [written, :prose("is one letter.")] }
  [written, :prose("is a form of"), quote(letters[rank], stop: ".")]
}

fn about_tie(walk: Walk, step: Step) -> List<Phrase> {
  pass = walk.passes[step.pass]
  first = walk.piece(:first, step) else return [:prose(about_end_of_pass(walk, step))]
  second = walk.piece(:second, step) else panic("a word that has ended only ties with another")
  if first.text() == second.text() {
    return [:prose("Both words have"), quote_piece(first), :prose("here. Keep going.")]
  }

  [
    quote_piece(first),
    :prose("and"),
    quote_piece(second),
    :prose("count the same when {subject(pass)} are compared. Keep going."),
  ]
}

fn subject(pass: Pass) -> Text { pass_name(pass).lower_ascii() }

fn about_end_of_pass(walk: Walk, step: Step) -> Text {
  next = walk.passes.get(step.pass + 1)
    else return "Every pass ties, so this convention can't tell the words apart. "
      + "The list keeps such words in the order that they were entered."

  "The {subject(walk.passes[step.pass])} tie all the way, so now the {subject(next)} are weighed."
}

fn about_decision(walk: Walk, step: Step, winner: Side, loser: Side) -> List<Phrase> {
  (pass, alphabet) = (walk.passes[step.pass], walk.alphabet)
  late = walk.piece(loser, step) else panic("a word that has ended never comes second")
  match (pass, walk.piece(winner, step)) {
    (:affixes, _) => about_outsides(walk, winner, loser)
    (_, none) => about_shorter_word(walk, winner, loser, late)
    (:letters, some(early)) =>
      about_pieces(early, late, pass, alphabet, letter_reason(early, late, alphabet))
    (:nasal | :tone, some(early)) =>
      about_pieces(early, late, pass, alphabet, mark_reason(pass, alphabet.convention))
    (:glottal, some(early)) =>
      about_pieces(early, late, pass, alphabet, ", since the glottal stop breaks ties.")
    (:capitals, some(early)) =>
      about_pieces(early, late, pass, alphabet, capital_reason(alphabet.convention.capitals))
  }
}

fn about_outsides(walk: Walk, winner: Side, loser: Side) -> List<Phrase> {
  [
    :prose("Only what was passed over tells these words apart, so"),
    quote(walk.word(winner).spelling),
    :prose("({outside_name(walk.outside(winner))}) comes before"),
    quote(walk.word(loser).spelling),
    :prose("({outside_name(walk.outside(loser))})."),
  ]
}

fn about_shorter_word(walk: Walk, winner: Side, loser: Side, late: Piece) -> List<Phrase> {
  [
    quote(walk.word(winner).spelling),
    :prose("has ended, and"),
    quote(walk.word(loser).spelling),
    :prose("goes on with"),
    quote_piece(late, stop: "."),
    :prose("The word that ends first comes first."),
  ]
}

fn about_pieces(
  early: Piece,
  late: Piece,
  pass: Pass,
  alphabet: Alphabet,
  reason: Str,
) -> List<Phrase> {
  [
    quote_piece(early),
    :prose("({caption(early, pass, alphabet)}) comes before"),
    quote_piece(late),
    :prose("({caption(late, pass, alphabet)}){reason}"),
  ]
}

fn mark_reason(pass: Pass, convention: Convention) -> Text {
  if is_backward(pass, convention) { return ", reading the {subject(pass)} from the end." }
  " in the order of the {subject(pass)}."
}

table capital_reason(capitals: Capitals) -> Str {
  :small_first   => ", since small letters go first."
  :capital_first => ", since capitals go first."
}

fn letter_reason(early: Piece, late: Piece, alphabet: Alphabet) -> Text {
  is_same_letter = early.kind == late.kind
    and (early.kind != :undeclared or bare_codes(early, alphabet) == bare_codes(late, alphabet))
  match (early.kind, late.kind) {
    _ if is_same_letter => ", since these marks make a letter of their own."
    (:undeclared, _) => ", only by their Unicode numbers. Declare them to choose their order."
    (_, :undeclared) => ", since whatever isn't declared goes last."
    (:space, _) => ", since spaces and hyphens go before everything."
    (:glottal, _) => ", since the glottal stop is the first letter."
    (_, :glottal) => ", since the glottal stop is the last letter."
    else => " in the alphabet."
  }
}
