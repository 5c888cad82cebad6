// The order that a pass goes by, with the places of the two pieces that it's weighing.
import ../rules/alphabet { Alphabet }
import ../rules/comparing { Step }
import ../rules/splitting { Kind }
import ../rules/weighing { Outside, Weight }
import ./names { caption, mark_name, outside_name }
import ./walk { Frame, Side, Walk }

pub data Rung { label: Text, has_first: Bool, has_second: Bool }

pub fn rungs(walk: Walk, frame: Frame) -> List<Rung> {
  match frame {
    :cut(at) =>
      letter_rungs(Side.all.map(side => walk.reading(side).pieces.get(at)?.kind), walk.alphabet)
    :weigh(step) if walk.passes[step.pass] == :letters =>
      letter_rungs(Side.all.map(side => walk.piece(side, step)?.kind), walk.alphabet)
    :weigh(step) if walk.passes[step.pass] == :affixes => Outside.all.map(outside => Rung {
      label: outside_name(outside),
      has_first: walk.outside(:first) == outside,
      has_second: walk.outside(:second) == outside,
    })
    :weigh(step) => tie_break_rungs(walk, step)
  }
}

fn letter_rungs(found: [Kind?], alphabet: Alphabet) -> List<Rung> {
  convention = alphabet.convention
  is_stop_apart = not alphabet.has_glottal_letter()
  var kinds = List<(Kind, Text)>()
  if convention.spaces == :before_letters and found.has(Kind.space) { kinds.push((:space, "␣")) }
  if is_stop_apart and convention.glottal == :first_letter { kinds.push((:glottal, "ʼ")) }
  for rank, letter in convention.letters { kinds.push((:letter(rank), letter)) }

  if is_stop_apart and convention.glottal == :last_letter { kinds.push((:glottal, "ʼ")) }
  if found.has(Kind.undeclared) { kinds.push((:undeclared, "undeclared")) }
  kinds.map(((kind, label)) => Rung {
    label,
    has_first: found[0] == kind,
    has_second: found[1] == kind,
  })
}

// In these passes, each number of a weight is a position on the ruler.
fn tie_break_rungs(walk: Walk, step: Step) -> List<Rung> {
  weights = Side.all.map(side => weight_at(walk, side, step))
  at = telling_position(weights[0], weights[1])
  labels = tie_break_labels(walk, step)
  List.filled_by(labels.size, rank => Rung {
    label: labels[rank],
    has_first: weights[0].get(at) == rank,
    has_second: weights[1].get(at) == rank,
  })
}

fn weight_at(walk: Walk, side: Side, step: Step) -> Weight {
  walk.reading(side).sort_key[step.pass].get(step.position) else []
}

// Where two weights differ or, if they tie, where they first have a mark.
fn telling_position(first: Weight, second: Weight) -> Int {
  for at, number in first {
    if second.get(at) != number { return at }
  }

  first.find_where(number => number > 0) else 0
}

fn tie_break_labels(walk: Walk, step: Step) -> List<Text> {
  convention = walk.alphabet.convention
  unmarked: List<Text> = ["no mark"]
  match walk.passes[step.pass] {
    :letters | :affixes => panic("these have rulers of their own")
    :nasal => unmarked + convention.nasal_marks.map(mark_name)
    :tone => unmarked + convention.tone_marks.map(mark_name)
    :glottal => [stopless_label(walk, step), "glottal stop"]
    :capitals if convention.capitals == :small_first => ["small", "capital"]
    :capitals => ["capital", "small"]
  }
}

// A letter such as k' weighs as no stop does, but its rung mustn't say that it has none.
fn stopless_label(walk: Walk, step: Step) -> Text {
  for side in Side.all {
    piece = walk.piece(side, step) else continue
    if piece.kind != :glottal { return caption(piece, :glottal, walk.alphabet) }
  }

  "no stop"
}
