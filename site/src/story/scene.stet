// Lays two words out in columns, as one frame of their comparison shows them.
import ../rules/comparing { Order, Step }
import ../rules/splitting { Piece }
import ../rules/weighing { Pass, is_backward, weigh }
import ./names { caption }
import ./walk { Frame, Side, Walk }

pub type Tile =
  | blank
  | end                    // The word has run out here.
  | uncut(piece: Piece)    // The splitting hasn't reached this yet.
  | skipped(piece: Piece)  // The pass doesn't count this.
  | counted(piece: Piece, caption: Text)

// `order` is none until the column has been compared.
pub data Column { first: Tile, second: Tile, order: Order? = none, is_current: Bool = false }

pub fn columns(walk: Walk, frame: Frame) -> List<Column> {
  match frame {
    :cut(current) => cut_columns(walk, current)
    :weigh(step) => pass_columns(walk, step)
  }
}

fn cut_columns(walk: Walk, current: Size) -> List<Column> {
  size = max(walk.reading(:first).pieces.size, walk.reading(:second).pieces.size)
  List.filled_by(size, at => Column {
    first: cut_tile(walk, :first, at, current),
    second: cut_tile(walk, :second, at, current),
    is_current: at == current,
  })
}

fn cut_tile(walk: Walk, side: Side, at: Size, current: Size) -> Tile {
  piece = walk.reading(side).pieces.get(at) else return :blank
  if at > current {
    :uncut(piece)
  } else {
    :counted(piece, caption(piece, :letters, walk.alphabet))
  }
}

// A piece that is skipped gets a column of its own, so the pieces that are compared stay in line.
fn pass_columns(walk: Walk, step: Step) -> List<Column> {
  pass = walk.passes[step.pass]
  var first = waiting_tiles(walk, :first, pass), second = waiting_tiles(walk, :second, pass)
  var found = List<Column>(), position = 0
  while not first.is_empty() or not second.is_empty() {
    if is_skipped_next(first) or is_skipped_next(second) {
      found.push(Column { first: pop_skipped(edit first), second: pop_skipped(edit second) })
      continue
    }

    found.push(Column {
      first: first.pop() else :blank,
      second: second.pop() else :blank,
      order: order_at(position, step),
      is_current: position == step.position,
    })

    position += 1
  }

  if is_backward(pass, walk.alphabet.convention) { found.reversed() } else { found }
}

// A word's tiles as a stack, with the one that the pass reads first on top.
fn waiting_tiles(walk: Walk, side: Side, pass: Pass) -> List<Tile> {
  pieces = walk.reading(side).pieces
  var tiles = pieces.map(piece => Tile.skipped(piece))
  for weighed in weigh(pieces, pass, walk.alphabet) {
    piece = pieces[weighed.piece]
    tiles[weighed.piece] = :counted(piece, caption(piece, pass, walk.alphabet))
  }

  if not is_backward(pass, walk.alphabet.convention) { tiles.reverse() }
  tiles.insert(0, :end)
  tiles
}

fn is_skipped_next(tiles: [Tile]) -> Bool { tiles.last() is some(:skipped(_)) }

fn pop_skipped(edit tiles: List<Tile>) -> Tile {
  if is_skipped_next(tiles) { tiles.remove(tiles.size - 1) } else { :blank }
}

fn order_at(position: Int, step: Step) -> Order? {
  if position > step.position { return none }
  if position == step.position { step.order } else { Order.tie }
}
