// The whole comparison of two words, as a row of frames to step through.
import ../rules/alphabet { Alphabet }
import ../rules/comparing { Order, Step, steps, verdict }
import ../rules/convention { Convention }
import ../rules/splitting { Piece, Word }
import ../rules/weighing { Outside, Pass, Reading, outside_of, passes, read_word, weigh }
import ../rules/weighing_spec { due_passes, due_weight, due_weights }

pub table Side | label: Str {
  first        | "First word"
  second       | "Second word"
}

// A frame either cuts the next piece from each word, or takes one step of a pass.
pub type Frame = cut(piece: Size) | weigh(step: Step)

pub type Walk {
  pub readonly alphabet: Alphabet,
  pub readonly passes: List<Pass>,
  words: List<Word>,
  readings: List<Reading>,
  taken: List<Step>,
}
  claim @words.size == 2 and @readings.size == 2
  // Each pass of a key has the weights of that word's own pieces.
  claim every reading in @readings {
    reading.sort_key.size == @passes.size and every at, pass in @passes {
      reading.sort_key[at] == due_weights(reading.pieces, pass, @alphabet)
    }
  }

pub fn Walk.new(first: Word, second: Word, convention: Convention) -> Walk {
  // It has these two words, each on its own side, as this convention reads them.
  claim result.word(:first) == first and result.word(:second) == second
  claim result.alphabet == Alphabet(convention) and result.passes == due_passes(convention)
  claim result.reading(:first) == read_word(first, Alphabet(convention))
  claim result.reading(:second) == read_word(second, Alphabet(convention))

  // It takes the steps between their keys, and so puts the lighter key first.
  claim result.taken == steps(result.readings[0].sort_key, result.readings[1].sort_key)
  claim (result.order() == :first) == (result.key(:first) < result.key(:second))
  claim (result.order() == :second) == (result.key(:second) < result.key(:first))

  alphabet = Alphabet(convention)
  readings: List<Reading> = [read_word(first, alphabet), read_word(second, alphabet)]
  taken = steps(readings[0].sort_key, readings[1].sort_key)
  Walk { alphabet, passes: passes(convention), words: [first, second], readings, taken }
}

pub fn Walk.word(self, side: Side) -> read Word { @words[Int(side)] }

pub fn Walk.reading(self, side: Side) -> read Reading { @readings[Int(side)] }

pub fn Walk.outside(self, side: Side) -> Outside {
  outside_of(@reading(side).pieces, @alphabet.convention)
}

pub spec fn Walk.key(self, side: Side) -> [List<List<Int>>] { @reading(side).sort_key }

pub fn Walk.order(self) -> Order { verdict(@taken) }

// The step that decides, or the one at which there's nothing left to compare.
pub fn Walk.last_step(self) -> Step {
  claim result.order == @order()

  @taken.last() else panic("there is always a pass")
}

pub fn Walk.frames(self) -> List<Frame> {
  // Every piece of either word is cut in turn, and then every step is shown in turn.
  spec longest = max(@reading(:first).pieces.size, @reading(:second).pieces.size)
  claim result.size == longest + @taken.size
  claim every at in 0..longest { result[at] is :cut(piece) and piece == at }
  claim every at, step in @taken { result[longest + at] == :weigh(step) }

  cuts = max(@readings[0].pieces.size, @readings[1].pieces.size)
  List.filled_by(cuts, piece => Frame.cut(piece)) + @taken.map(step => Frame.weigh(step))
}

// The piece that a step weighs, or none if that word has ended.
pub fn Walk.piece(self, side: Side, step: Step) -> Piece? {
  // Its weight is the very one that the step compared.
  claim if @key(side).get(step.pass) is some(weights) {
    match result {
      some(piece) => step.position < weights.size
        and @reading(side).pieces.has(piece)
        and weights[step.position] == due_weight(piece, @passes[step.pass], @alphabet)
      none => step.position >= weights.size
    }
  }

  pieces = @reading(side).pieces
  weighed = weigh(pieces, @passes[step.pass], @alphabet)
  pieces[(try weighed.get(step.position)).piece]
}
