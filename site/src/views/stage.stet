// Draws one frame: the two words as tiles, and the ruler that they're weighed on.
import icons { Icon }
import page

import ../rules/comparing { Order }
import ../rules/splitting { Piece }
import ../state/bench
import ../story/names { visible }
import ../story/ruler { rungs }
import ../story/scene { Tile, columns }
import ../story/walk { Frame, Side, Walk }

table sign(order: Order) -> Str {
  :first  => "▲ first"
  :second => "▼ first"
  :tie    => "="
}

// A long word runs off the side. Only the stage is scrolled, so the page itself never jumps.
fn center_current_column() {
  stage = page.rect("#stage") else return
  first = page.rect("#stage .column") else return
  current = page.rect("#stage .current") else return
  left = current.x - first.x - (stage.width - current.width) / 2.0
  Window.scroll("stage", left.round().to_int() else return, 0)
}

pub view Stage(walk: Walk, frame: Frame) {
  live shown = columns(walk, frame)

  task follow_step {
    restart on @shown

    await next_draw()
    center_current_column()
  }

  <div
    id="stage"
    class="stage"
    role="group"
    aria-label="The two words, letter by letter"
    tabindex="0"
  >
    for at, column in @shown key at {
      <div
        class="column"
        class.current={column.is_current}
        class.deciding={column.order is some(:first | :second)}
      >
        <WordTile tile={column.first} side={:first} breaks={walk.word(:first).breaks}/>
        <span class="sign">
          if column.order is some(order) { {sign(order)} }
        </span>
        <WordTile tile={column.second} side={:second} breaks={walk.word(:second).breaks}/>
      </div>
    }
  </div>
  <ol class="ruler word" aria-label="The order in this pass">
    for at, rung in rungs(walk, frame) key at {
      <li class.has-first={rung.has_first} class.has-second={rung.has_second}>{rung.label}</li>
    }
  </ol>
}

view WordTile(tile: Tile, side: Side, breaks: [Int]) {
  <div
    class="slot is-{side.name}"
    class.uncut={tile is :uncut(_)}
    class.skipped={tile is :skipped(_)}
  >
    match tile {
      :blank => {}
      :end => <span class="tile ended">"end"</span>
      :uncut(piece) => <span class="tile word">{visible(piece.text())}</span>
      :skipped(piece) => <PieceTile piece={piece} caption="skipped" side={side} breaks={breaks}/>
      :counted(piece, caption) => <PieceTile
        piece={piece}
        caption={caption}
        side={side}
        breaks={breaks}
      />
    }
  </div>
}

view PieceTile(piece: Piece, caption: Str, side: Side, breaks: [Int]) {
  <span class="tile word" class.undeclared={piece.kind == :undeclared}>
    for offset, glyph in piece.glyphs key offset {
      at = piece.start + offset
      if offset > 0 or breaks.has(at) {
        <BreakButton side={side} at={at} before={glyph.text} is_marked={breaks.has(at)}/>
      }
      {visible(glyph.text)}
    }
  </span>
  <small class="caption">{caption}</small>
}

view BreakButton(side: Side, at: Int, before: Str, is_marked: Bool) {
  live verb = if is_marked { "Remove the break" } else { "Mark a break" }

  <span class="seam" class.marked={is_marked}>
    <button
      class="plain"
      disabled={bench.version == :agreed}
      data-tip={@verb}
      aria-label="{@verb} before {before} in the {side.name} word"
      on.click={bench.toggle_break(side, at)}
    >
      <Icon name={icons.scissors}/>
    </button>
  </span>
}
