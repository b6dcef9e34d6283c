// What's seen through both sheets at once.
import ../game
import ../geometry/overlap { Overlap }
import ../logic/glass { Glass, mix }
import ./svg

pub view Light() {
  <svg class="layer blends" viewBox={svg.window_box} aria-hidden="true">
    <path class="unglazed" d={svg.path(game.id.frame.outline())}/>
    for i, piece in game.design.overlaps key i {
      <Piece piece={piece} placed={game.board.placed}/>
    }
    for i, clue in game.board.puzzle.rules.clues key i {
      <path class="patch" d={svg.path(game.design.patches[i].outline)} fill={clue.blend.color}/>
    }
    for i, piece in game.design.overlaps key i {
      <path d={svg.path(piece.outline)} fill="url(#sheen)"/>
    }
    <path class="grain" d={svg.path(game.id.frame.outline())}/>
  </svg>
}

// Two glasses show their blend. One glass by itself shows faintly. `placed` may be short, as it
// is for a window that hasn't been started.
pub view Piece(piece: Overlap, placed: [Glass?]) {
  match (placed.get(piece.front) else none, placed.get(piece.back) else none) {
    (some(front), some(back)) => <path
      class="blend"
      d={svg.path(piece.outline)}
      fill={mix(front, back).color}
    />
    (some(glass), none) | (none, some(glass)) => <path
      class="tint"
      d={svg.path(piece.outline)}
      fill={glass.color}
    />
    else => {}
  }
}

// What makes flat color look like glass. The drawings refer to these by their ids.
pub view Textures() {
  <svg class="textures" aria-hidden="true">
    <radialGradient id="sheen" cx="0.42" cy="0.36" r="0.8">
      <stop offset="0" stop-color="#fff" stop-opacity="0.2"/>
      <stop offset="0.5" stop-color="#fff" stop-opacity="0"/>
      <stop offset="0.5" stop-color="#000" stop-opacity="0"/>
      <stop offset="1" stop-color="#000" stop-opacity="0.24"/>
    </radialGradient>
    <filter id="grain" x="0" y="0" width="1" height="1">
      <feTurbulence type="fractalNoise" baseFrequency="0.05 0.014" numOctaves="3" seed="7"/>
      <feColorMatrix values="0 0 0 0 1  0 0 0 0 1  0 0 0 0 1  0.5 0 0 0 -0.2"/>
      <feComposite in2="SourceGraphic" operator="in"/>
    </filter>
  </svg>
}
