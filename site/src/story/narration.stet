// Says in plain sentences what happens in each frame.
import ../rules/alphabet { Alphabet }
import ../rules/comparing { Step }
import ../rules/glyphs { glyphs_of }
import ../rules/splitting { Piece, fits, longest_letter, merit }
import ../rules/weighing { Pass, bare_codes, is_backward }
import ./names { caption, outside_name, pass_name, visible }
import ./walk { Frame, Side, Walk }

pub fn narrate(walk: Walk, frame: Frame) -> Text {
  match frame {
    :cut(piece) => {
      sentences = Side.all.filter_map(side => about_cut(walk, side, piece))
      if sentences.first() == sentences.last() { sentences[0] } else { sentences.join(" ") }
    }
    :weigh(step) => match step.order {
      :tie => about_tie(walk, step)
      :first => about_decision(walk, step, :first, :second)
      :second => about_decision(walk, step, :second, :first)
    }
  }
}

// Cuts a sentence at its spaces, apart from those inside a ‹quoted› word.
pub fn phrases(sentence: Str) -> List<Text> {
  var found = List<Text>()
  for part in sentence.split(' ') {
    if found.last() is some(last) and last.starts_with("‹") and not last.contains("›") {
      found[found.size - 1].add(" {part}")
    } else {
      found.push(part)
    }
  }

  found
}

pub fn summary(walk: Walk) -> Text {
  step = walk.last_step()
  if step.order == :tie { return "they tie" }
  winner = walk.word(if step.order == :first { :first } else { :second })
  "{winner.spelling} first, on {subject(walk.passes[step.pass])}"
}

fn quoted(piece: Piece) -> Text { "‹{visible(piece.text())}›" }

fn about_cut(walk: Walk, side: Side, position: Size) -> Text? {
  piece = try walk.reading(side).pieces.get(position)
  match piece.kind {
    :letter(rank) => about_letter(walk, side, piece, rank)
    :glottal => "{quoted(piece)} is a glottal stop."
    :space => "{quoted(piece)} is a {caption(piece, :letters, walk.alphabet)}."
    :undeclared => "{quoted(piece)} isn't declared, so it is kept and flagged."
  }
}

fn about_letter(walk: Walk, side: Side, piece: Piece, rank: Size) -> Text {
  word = walk.word(side)
  glyphs = glyphs_of(word.spelling)
  letters = walk.alphabet.convention.letters
  if longest_letter(glyphs, piece.start, [], walk.alphabet) is some(longer) and longer != rank {
    return "‹{letters[longer]}› would fit, but a break is marked, so {quoted(piece)} is taken."
  }

  (size, marks, is_alike) = merit(walk.alphabet.letters[rank], glyphs, piece.start)
  for rival, name in letters {
    if rival == rank or not fits(rival, glyphs, piece.start, word.breaks, walk.alphabet) {
      continue
    }

    (rival_size, rival_marks, is_rival_alike) =
      merit(walk.alphabet.letters[rival], glyphs, piece.start)
    if size != rival_size {
      return "‹{name}› would fit, but {quoted(piece)} is longer, so it is taken as one letter."
    }

    advantage = if marks != rival_marks {
      "has more of these marks"
    } else if is_alike != is_rival_alike {
      "stacks its marks this way"
    } else {
      "is earlier in the alphabet"
    }

    return "‹{name}› would fit, but ‹{letters[rank]}› {advantage}, so it is taken."
  }

  if piece.text() != letters[rank] { return "{quoted(piece)} is a form of ‹{letters[rank]}›." }
  "{quoted(piece)} is one letter."
}

fn about_tie(walk: Walk, step: Step) -> Text {
  pass = walk.passes[step.pass]
  first = walk.piece(:first, step) else return about_end_of_pass(walk, step)
  second = walk.piece(:second, step) else panic("a word that has ended only ties with another")
  if first.text() == second.text() { return "Both words have {quoted(first)} here. Keep going." }
  "{quoted(first)} and {quoted(second)} count the same when {subject(pass)} are compared. Keep going."
}

fn subject(pass: Pass) -> Text { pass_name(pass).lower_ascii() }

fn about_end_of_pass(walk: Walk, step: Step) -> Text {
  next = walk.passes.get(step.pass + 1)
    else return "Every pass ties, so this convention can't tell the words apart. "
      + "The list keeps such words in the order that they were entered."

  "The {subject(walk.passes[step.pass])} tie all the way, so now the {subject(next)} are weighed."
}

fn about_decision(walk: Walk, step: Step, winner: Side, loser: Side) -> Text {
  pass = walk.passes[step.pass]
  if pass == :affixes {
    return "Only what was passed over tells these words apart, so "
      + "{with_outside(walk, winner)} comes before {with_outside(walk, loser)}."
  }

  late = walk.piece(loser, step) else panic("a word that has ended never comes second")
  early = walk.piece(winner, step)
    else return "‹{walk.word(winner).spelling}› has ended, and ‹{walk.word(loser).spelling}› "
      + "goes on with {quoted(late)}. The word that ends first comes first."

  "{quoted(early)} ({caption(early, pass, walk.alphabet)}) comes before "
    + "{quoted(late)} ({caption(late, pass, walk.alphabet)})"
    + reason(pass, early, late, walk.alphabet)
}

fn with_outside(walk: Walk, side: Side) -> Text {
  "‹{walk.word(side).spelling}› ({outside_name(walk.outside(side))})"
}

fn reason(pass: Pass, early: Piece, late: Piece, alphabet: Alphabet) -> Text {
  convention = alphabet.convention
  match pass {
    :letters => letter_reason(early, late, alphabet)
    :nasal | :tone if is_backward(pass, convention) => ", reading the {subject(pass)} from the end."
    :nasal | :tone => " in the order of the {subject(pass)}."
    :glottal => ", since the glottal stop breaks ties."
    :capitals if convention.capitals == :small_first => ", since small letters go first."
    :capitals => ", since capitals go first."
    :affixes => panic("affixes are told word by word")
  }
}

fn letter_reason(early: Piece, late: Piece, alphabet: Alphabet) -> Text {
  is_same_letter = early.kind == late.kind
    and (early.kind != :undeclared or bare_codes(early, alphabet) == bare_codes(late, alphabet))
  match (early.kind, late.kind) {
    _ if is_same_letter => ", since these marks make a letter of their own."
    (:undeclared, _) => ", only by their Unicode numbers. Declare them to choose their order."
    (_, :undeclared) => ", since whatever isn't declared goes last."
    (:space, _) => ", since spaces and hyphens go before everything."
    (:glottal, _) => ", since the glottal stop is the first letter."
    (_, :glottal) => ", since the glottal stop is the last letter."
    else => " in the alphabet."
  }
}
