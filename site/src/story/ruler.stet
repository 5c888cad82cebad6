// The order that a pass goes by, with the places of the two pieces that it's weighing.
import ../rules/alphabet { Alphabet }
import ../rules/comparing { Step }
import ../rules/splitting { Kind }
import ../rules/weighing { Outside, Weight }
import ./names { caption, mark_name, outside_name }
import ./walk { Frame, Side, Walk }

pub data Rung { label: Text, has_first: Bool, has_second: Bool }

pub fn rungs(walk: Walk, frame: Frame) -> List<Rung> {
  match frame {
    :cut(at) =>
      letter_rungs(Side.all.map(side => walk.reading(side).pieces.get(at)?.kind), walk.alphabet)
    :weigh(step) => pass_rungs(walk, step)
  }
}

fn pass_rungs(walk: Walk, step: Step) -> List<Rung> {
  convention = walk.alphabet.convention
  match walk.passes[step.pass] {
    :letters => letter_rungs(Side.all.map(side => walk.piece(side, step)?.kind), walk.alphabet)
    :nasal => weight_rungs(walk, step, mark_labels(convention.nasal_marks))
    :tone => weight_rungs(walk, step, mark_labels(convention.tone_marks))
    :glottal => weight_rungs(walk, step, [stopless_label(walk, step), "glottal stop"])
    :capitals if convention.capitals == :small_first =>
      weight_rungs(walk, step, ["small", "capital"])
    :capitals => weight_rungs(walk, step, ["capital", "small"])
    :affixes => outside_rungs(walk)
  }
}

fn letter_rungs(found: [Kind?], alphabet: Alphabet) -> List<Rung> {
  convention = alphabet.convention
  is_stop_apart = not alphabet.has_glottal_letter()
  var kinds = List<(Kind, Text)>()
  if convention.spaces == :before_letters and found.has(Kind.space) { kinds.push((:space, "␣")) }
  if is_stop_apart and convention.glottal == :first_letter { kinds.push((:glottal, "ʼ")) }
  for rank, letter in convention.letters { kinds.push((:letter(rank), letter)) }

  if is_stop_apart and convention.glottal == :last_letter { kinds.push((:glottal, "ʼ")) }
  if found.has(Kind.undeclared) { kinds.push((:undeclared, "undeclared")) }
  kinds.map(((kind, label)) => Rung {
    label,
    has_first: found[0] == kind,
    has_second: found[1] == kind,
  })
}

// These place each whole word, whichever of its pieces is being weighed.
fn outside_rungs(walk: Walk) -> List<Rung> {
  Outside.all.map(outside => Rung {
    label: outside_name(outside),
    has_first: walk.outside(:first) == outside,
    has_second: walk.outside(:second) == outside,
  })
}

// For a pass in which each number of a weight is a position among the labels.
fn weight_rungs(walk: Walk, step: Step, labels: [Text]) -> List<Rung> {
  weights = Side.all.map(side => weight_at(walk, side, step))
  at = telling_position(weights[0], weights[1])
  List.filled_by(labels.size, rank => Rung {
    label: labels[rank],
    has_first: weights[0].get(at) == rank,
    has_second: weights[1].get(at) == rank,
  })
}

fn weight_at(walk: Walk, side: Side, step: Step) -> Weight {
  walk.reading(side).sort_key[step.pass].get(step.position) else []
}

// Where two weights differ or, if they tie, where they first have a mark.
fn telling_position(first: Weight, second: Weight) -> Int {
  for at, number in first {
    if second.get(at) != number { return at }
  }

  first.find_where(number => number > 0) else 0
}

fn mark_labels(declared: [Char]) -> List<Text> { [Text("no mark")] + declared.map(mark_name) }

// A letter such as k' weighs as no stop does, but its rung mustn't say that it has none.
fn stopless_label(walk: Walk, step: Step) -> Text {
  for side in Side.all {
    piece = walk.piece(side, step) else continue
    if piece.kind != :glottal { return caption(piece, :glottal, walk.alphabet) }
  }

  "no stop"
}
