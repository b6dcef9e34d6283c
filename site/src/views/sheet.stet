// One sheet of the window.
import ../game
import ../geometry/pattern { Side }
import ../words
import ./svg
import ./symbols { Badge }

pub view Sheet(side: Side) {
  live panes = game.design.pattern.panes_of(side)

  <svg
    class="layer sheet {side.name}"
    class.active={game.side == side}
    viewBox={svg.window_box}
    role="group"
    aria-label="{words.capitalized(side.name)} sheet"
  >
    <path
      class="lead"
      d={@panes.map(pane => svg.path(game.design.pattern.outline_of(pane))).join("")}
    />
    <path class="rim" d={svg.path(game.id.frame.outline())}/>
    <g class="signs">
      for i, clue in game.board.puzzle.rules.clues key i {
        <g class="clue" transform={svg.moved_to(game.design.patches[i].room.center)}>
          <Badge blend={clue.blend} letter={words.patch_letter(i)}/>
        </g>
      }
    </g>
  </svg>
}
