import ../fixtures { usual, walk_of, with_usual_marks }
import ../rules/convention { Convention }
import ./narration { said_at }

fn tile_text(tile: Tile) -> Text {
  match tile {
    :blank => "_"
    :end => "$"
    :uncut(piece) => "~{piece.text()}"
    :skipped(piece) => "({piece.text()})"
    :counted(piece, _) => piece.text()
  }
}

fn drawn(walk: Walk, frame: Frame) -> Text {
  columns(walk, frame)
    .map(column => {
      sign = ["<", ">", "=", "/"][column.order.map(order => Int(order)) else 3]
      "{tile_text(column.first)}{sign}{tile_text(column.second)}{if column.is_current { "!" } else { "" }}"
    })
    .join(" ")
}

fn decided(walk: Walk) -> Text { drawn(walk, :weigh(walk.last_step())) }

expect drawn(walk_of("tsaai", "ti"), :cut(1)) == "ts/t aa/i! ~i/_"
expect decided(walk_of("tai", "ta")) == "t=t a=a i>$! $/_"

test "a skipped glottal stop stays in sight, and the letters after it stay in line" {
  expect decided(walk_of("a'it", "as")) == "a=a (')/_ i<s! t/$ $/_"
  expect decided(walk_of("a'i", "ai")) == "a=a '>i! i/$ $/_"
}

test "what's passed over stays in sight, and a hyphen inside the word still counts" {
  by_letters = Convention { ..usual, affixes: :by_letters }
  expect decided(walk_of("-a-t", "at-", convention: by_letters)) == "(-)/_ a=a -<t! _/(-) t/$ $/_"
  expect decided(walk_of("--at", "-at-", convention: by_letters)) == "-=- (-)/_ a=a t=t $<-! _/$"
}

test "a pass from the end runs from right to left" {
  backward = Convention { ..usual, direction: :from_end }
  expect decided(walk_of("tás", "tas", convention: backward)) == "$/$ t/t á>a! s=s"
}

const parts: List<Text> = ["a", "A", "t", "s", "'", "\u{301}", "\u{303}", "x", "-"]

test "every frame shows both words whole, and lights the pieces that its step weighs" (
  a: (u8, u8, u8),
  b: (u8, u8),
  choices: Convention,
) {
  start = each("", "-")
  first = "{start}t{parts[a.0 % 9]}{parts[a.1 % 9]}{parts[a.2 % 9]}"
  second = "t{parts[b.0 % 9]}{parts[b.1 % 9]}"
  convention = Convention { ..with_usual_marks(choices), letters: usual.letters }
  walk = walk_of(first, second, convention: convention)
  for frame in walk.frames() {
    shown = columns(walk, frame)
    expect shown.filter_map(column => piece_of(column.first)?.text()).join("") == first
    expect shown.filter_map(column => piece_of(column.second)?.text()).join("") == second
    expect not said_at(walk, frame).is_empty()
    if frame is :weigh(step) {
      lit = shown.filter(column => column.is_current)
      expect lit.map(column => (piece_of(column.first), piece_of(column.second)))
        == [(walk.piece(:first, step), walk.piece(:second, step))]
    }
  }
}

fn piece_of(tile: Tile) -> Piece? {
  match tile {
    :blank | :end => none
    :uncut(piece) | :skipped(piece) | :counted(piece, _) => piece
  }
}
