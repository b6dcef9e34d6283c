// One sheet of the window.
import ../game
import ../geometry/pattern { Side }
import ../words
import ./svg
import ./symbols { Badge, Roundel }

pub view Sheet(side: Side) {
  live panes = game.design.pattern.panes_of(side)
  live leads = @panes.map(pane => outline_of(pane)).join("")

  <svg
    class="layer glazing {side.name}"
    class.active={game.side == side}
    viewBox={svg.window_box}
    role="group"
    aria-label="{words.capitalized(side.name)} sheet"
  >
    for pane in @panes { <Pane pane={pane}/> }
    <g aria-hidden="true">
      <path class="lead" d={@leads}/>
      <path class="rim" d={svg.path(game.id.frame.outline())}/>
      <g class="signs">
        <Refusal side={side}/>
        for pane in @panes { <Label pane={pane}/> }
        for index in 0..game.design.patches.size { <ClueSign index={index}/> }
      </g>
    </g>
  </svg>
}

fn outline_of(pane: Size) -> Text { svg.path(game.design.pattern.outline_of(pane)) }

view Pane(pane: Size) {
  live name = words.capitalized(words.pane_name(game.design.pattern, pane))

  <path
    id="pane-{pane}"
    class="pane"
    d={outline_of(pane)}
    role="button"
    aria-label="{@name}, {words.contents(game.board, pane)}"
    on.click={game.touch(pane)}
  />
}

view Label(pane: Size) {
  <g class="label" data-pane={pane} transform={svg.moved_to(game.design.labels[pane])}>
    if game.board.placed[pane] is some(glass) { <Roundel glass={glass}/> }
  </g>
}

view ClueSign(index: Size) {
  live clue = game.board.puzzle.rules.clues[index]
  live standing = game.board.standing(@clue)

  <g class="clue {@standing.name}" transform={svg.moved_to(game.design.patches[index].room.center)}>
    <Badge blend={@clue.blend} letter={words.patch_letter(index)} standing={@standing}/>
  </g>
}

// Lights up each edge that a glass was just refused for.
view Refusal(side: Side) {
  :refused(move) = (game.remark else return) else return

  if game.design.pattern.side_of(move.pane) != side { return }
  for other in game.board.clashes(move) {
    line = game.design.pattern.lead_between(move.pane, other) else continue
    <polyline class="clash" points={svg.points(line)}/>
  }
}
