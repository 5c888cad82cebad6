// Says in plain sentences what happens in each frame.
import ../rules/alphabet { Alphabet }
import ../rules/comparing { Step }
import ../rules/convention { Capitals, Convention }
import ../rules/glyphs { glyphs_of }
import ../rules/splitting { Piece, contest, fits, longest_letter }
import ../rules/weighing { Pass, bare_codes, is_backward }
import ./names { caption, outside_name, pass_name, visible }
import ./walk { Frame, Side, Walk }

pub fn narrate(walk: Walk, frame: Frame) -> Text {
  match frame {
    :cut(piece) => {
      sentences = Side.all.filter_map(side => about_cut(walk, side, piece))
      if sentences.first() == sentences.last() { sentences[0] } else { sentences.join(" ") }
    }
    :weigh(step) => match step.order {
      :tie => about_tie(walk, step)
      :first => about_decision(walk, step, :first, :second)
      :second => about_decision(walk, step, :second, :first)
    }
  }
}

// Cuts a sentence at its spaces, apart from those inside a ‹quoted› word.
pub fn phrases(sentence: Str) -> List<Text> {
  var found = List<Text>()
  for part in sentence.split(' ') {
    if found.last() is some(last) and last.starts_with("‹") and not last.contains("›") {
      found[found.size - 1].add(" {part}")
    } else {
      found.push(part)
    }
  }

  found
}

pub fn summary(walk: Walk) -> Text {
  step = walk.last_step()
  if step.order == :tie { return "they tie" }
  winner = walk.word(if step.order == :first { :first } else { :second })
  "{winner.spelling} first, on {subject(walk.passes[step.pass])}"
}

fn quoted(piece: Piece) -> Text { "‹{visible(piece.text())}›" }

fn about_cut(walk: Walk, side: Side, position: Size) -> Text? {
  piece = try walk.reading(side).pieces.get(position)
  match piece.kind {
    :letter(rank) => about_letter(walk, side, piece, rank)
    :glottal => "{quoted(piece)} is a glottal stop."
    :space => "{quoted(piece)} is a {caption(piece, :letters, walk.alphabet)}."
    :undeclared => "{quoted(piece)} isn't declared, so it is kept and flagged."
  }
}

fn about_letter(walk: Walk, side: Side, piece: Piece, rank: Size) -> Text {
  word = walk.word(side)
  glyphs = glyphs_of(word.spelling)
  letters = walk.alphabet.convention.letters
  if longest_letter(glyphs, piece.start, [], walk.alphabet) is some(longer) and longer != rank {
    return "‹{letters[longer]}› would fit, but a break is marked, so {quoted(piece)} is taken."
  }

  for rival, name in letters {
    if rival == rank or not fits(rival, glyphs, piece.start, word.breaks, walk.alphabet) {
      continue
    }

    reason = match contest(rank, rival, glyphs, piece.start, walk.alphabet).advantage {
      :longer => "{quoted(piece)} is longer, so it is taken as one letter."
      :more_marks => "‹{letters[rank]}› has more of these marks, so it is taken."
      :stacked_alike => "‹{letters[rank]}› stacks its marks this way, so it is taken."
      :earlier => "‹{letters[rank]}› is earlier in the alphabet, so it is taken."
    }

    return "‹{name}› would fit, but {reason}"
  }

  if piece.text() != letters[rank] { return "{quoted(piece)} is a form of ‹{letters[rank]}›." }
  "{quoted(piece)} is one letter."
}

fn about_tie(walk: Walk, step: Step) -> Text {
  pass = walk.passes[step.pass]
  first = walk.piece(:first, step) else return about_end_of_pass(walk, step)
  second = walk.piece(:second, step) else panic("a word that has ended only ties with another")
  if first.text() == second.text() { return "Both words have {quoted(first)} here. Keep going." }
  "{quoted(first)} and {quoted(second)} count the same when {subject(pass)} are compared. Keep going."
}

fn subject(pass: Pass) -> Text { pass_name(pass).lower_ascii() }

fn about_end_of_pass(walk: Walk, step: Step) -> Text {
  next = walk.passes.get(step.pass + 1)
    else return "Every pass ties, so this convention can't tell the words apart. "
      + "The list keeps such words in the order that they were entered."

  "The {subject(walk.passes[step.pass])} tie all the way, so now the {subject(next)} are weighed."
}

fn about_decision(walk: Walk, step: Step, winner: Side, loser: Side) -> Text {
  (pass, alphabet) = (walk.passes[step.pass], walk.alphabet)
  late = walk.piece(loser, step) else panic("a word that has ended never comes second")
  match (pass, walk.piece(winner, step)) {
    (:affixes, _) => about_outsides(walk, winner, loser)
    (_, none) => about_shorter_word(walk, winner, loser, late)
    (:letters, some(early)) =>
      about_pieces(early, late, pass, alphabet, letter_reason(early, late, alphabet))
    (:nasal | :tone, some(early)) =>
      about_pieces(early, late, pass, alphabet, mark_reason(pass, alphabet.convention))
    (:glottal, some(early)) =>
      about_pieces(early, late, pass, alphabet, ", since the glottal stop breaks ties.")
    (:capitals, some(early)) =>
      about_pieces(early, late, pass, alphabet, capital_reason(alphabet.convention.capitals))
  }
}

fn about_outsides(walk: Walk, winner: Side, loser: Side) -> Text {
  "Only what was passed over tells these words apart, so "
    + "‹{walk.word(winner).spelling}› ({outside_name(walk.outside(winner))}) comes before "
    + "‹{walk.word(loser).spelling}› ({outside_name(walk.outside(loser))})."
}

fn about_shorter_word(walk: Walk, winner: Side, loser: Side, late: Piece) -> Text {
  "‹{walk.word(winner).spelling}› has ended, and ‹{walk.word(loser).spelling}› "
    + "goes on with {quoted(late)}. The word that ends first comes first."
}

fn about_pieces(early: Piece, late: Piece, pass: Pass, alphabet: Alphabet, reason: Str) -> Text {
  "{quoted(early)} ({caption(early, pass, alphabet)}) comes before "
    + "{quoted(late)} ({caption(late, pass, alphabet)}){reason}"
}

fn mark_reason(pass: Pass, convention: Convention) -> Text {
  if is_backward(pass, convention) { return ", reading the {subject(pass)} from the end." }
  " in the order of the {subject(pass)}."
}

table capital_reason(capitals: Capitals) -> Str {
  :small_first   => ", since small letters go first."
  :capital_first => ", since capitals go first."
}

fn letter_reason(early: Piece, late: Piece, alphabet: Alphabet) -> Text {
  is_same_letter = early.kind == late.kind
    and (early.kind != :undeclared or bare_codes(early, alphabet) == bare_codes(late, alphabet))
  match (early.kind, late.kind) {
    _ if is_same_letter => ", since these marks make a letter of their own."
    (:undeclared, _) => ", only by their Unicode numbers. Declare them to choose their order."
    (_, :undeclared) => ", since whatever isn't declared goes last."
    (:space, _) => ", since spaces and hyphens go before everything."
    (:glottal, _) => ", since the glottal stop is the first letter."
    (_, :glottal) => ", since the glottal stop is the last letter."
    else => " in the alphabet."
  }
}
