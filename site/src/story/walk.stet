// The whole comparison of two words, as a row of frames to step through.
import ../rules/alphabet { Alphabet }
import ../rules/comparing { Order, Step, steps, verdict }
import ../rules/convention { Convention }
import ../rules/splitting { Piece, Word }
import ../rules/weighing { Pass, Reading, passes, read_word, weigh }

pub table Side | label: Str {
  first        | "First word"
  second       | "Second word"
}

// A frame either cuts the next piece from each word, or takes one step of a pass.
pub type Frame = cut(piece: Size) | weigh(step: Step)

pub type Walk {
  pub readonly alphabet: Alphabet,
  pub readonly passes: List<Pass>,
  words: List<Word>,
  readings: List<Reading>,
  taken: List<Step>,
}

pub fn Walk.new(first: Word, second: Word, convention: Convention) -> Walk {
  alphabet = Alphabet(convention)
  readings: List<Reading> = [read_word(first, alphabet), read_word(second, alphabet)]
  taken = steps(readings[0].sort_key, readings[1].sort_key)
  Walk { alphabet, passes: passes(convention), words: [first, second], readings, taken }
}

pub fn Walk.word(self, side: Side) -> read Word { @words[Int(side)] }

pub fn Walk.reading(self, side: Side) -> read Reading { @readings[Int(side)] }

pub fn Walk.order(self) -> Order { verdict(@taken) }

// The step that decides, or the one at which there's nothing left to compare.
pub fn Walk.last_step(self) -> Step { @taken.last() else panic("there is always a pass") }

pub fn Walk.frames(self) -> List<Frame> {
  cuts = max(@readings[0].pieces.size, @readings[1].pieces.size)
  List.filled_by(cuts, piece => Frame.cut(piece)) + @taken.map(step => Frame.weigh(step))
}

// The piece that a step weighs, or none if that word has ended.
pub fn Walk.piece(self, side: Side, step: Step) -> Piece? {
  pieces = @reading(side).pieces
  weighed = weigh(pieces, @passes[step.pass], @alphabet)
  pieces[(try weighed.get(step.position)).piece]
}
