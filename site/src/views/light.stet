// What's seen through both sheets at once.
import ../game
import ../geometry/overlap { Overlap }
import ../logic/glass { Glass, mix }
import ./svg

pub view Light() {
  <svg class="layer blends" viewBox={svg.window_box} aria-hidden="true">
    <path class="unglazed" d={svg.path(game.id.frame.outline())}/>
    for i, piece in game.design.overlaps key i {
      <Piece piece={piece} placed={game.shown.placed}/>
    }
    for i, clue in game.board.puzzle.rules.clues key i {
      <path class="patch" d={svg.path(game.design.patches[i].outline)} fill={clue.blend.color}/>
    }
    for i, piece in game.design.overlaps key i {
      <path d={svg.path(piece.outline)} fill="url(#sheen)"/>
    }
    <path class="grain" d={svg.path(game.id.frame.outline())}/>
  </svg>
}

// Two glasses show their blend. One glass by itself shows faintly. `placed` may be short, as it
// is for a window that hasn't been started.
pub view Piece(piece: Overlap, placed: [Glass?]) {
  match (placed.get(piece.front) else none, placed.get(piece.back) else none) {
    (some(front), some(back)) => <path
      class="blend"
      d={svg.path(piece.outline)}
      fill={mix(front, back).color}
    />
    (some(glass), none) | (none, some(glass)) => <path
      class="tint"
      d={svg.path(piece.outline)}
      fill={glass.color}
    />
    else => {}
  }
}
