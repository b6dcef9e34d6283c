// One sheet of the window.
import ../game
import ../geometry/pattern { Side }
import ../keys
import ../logic/glass { Glass }
import ../sheets
import ../words
import ./hints { HintTags }
import ./refusals { ClashMarks }
import ./svg
import ./symbols { Badge, Mark, Roundel, note_spot }
import ./trials { StepTile, StuckMarks }

// The rim is wider than the lead, so it's set outward, where it covers no more of the glass.
const rim_offset = 2.5

pub view Sheet(side: Side) {
  live panes = game.design.pattern.panes_of(side)
  live leads = @panes.map(pane => outline_of(pane)).join("")

  <svg
    class="layer glazing {side.name}"
    class.active={sheets.top == side}
    viewBox={svg.window_box}
    role="group"
    aria-label="{words.capitalized(side.name)} sheet"
  >
    <OwnGlass side={side}/>
    for pane in @panes { <Pane pane={pane} side={side}/> }
    <g aria-hidden="true">
      <path class="lead" d={@leads}/>
      <path class="rim" d={svg.path(game.id.frame.outline(rim_offset))}/>
      <g class="signs">
        <ClashMarks side={side}/>
        <Shadow side={side}/>
        <StuckMarks side={side}/>
        for pane in @panes { <Label pane={pane}/> }
        <g class="clues">
          for index in 0..game.design.patches.size { <ClueSign index={index}/> }
        </g>
        <RemarkOutline side={side}/>
        <HintTags side={side}/>
      </g>
    </g>
  </svg>
}

fn outline_of(pane: Size) -> Text { svg.path(game.design.pattern.outline_of(pane)) }

// The sheet's own colors, which take the place of the blends as the sheets slide apart.
view OwnGlass(side: Side) {
  <g class="own" aria-hidden="true">
    for pane in game.design.pattern.panes_of(side) {
      <path
        class="stain"
        d={outline_of(pane)}
        fill={game.shown.placed[pane]?.color else "var(--unglazed)"}
      />
      <path d={outline_of(pane)} fill="url(#sheen)"/>
    }
    <path class="grain" d={svg.path(game.id.frame.outline())}/>
    <text class="caption" y="306">{words.capitalized(side.name)}</text>
  </g>
}

// The outline of the pane that's being pointed at on the other sheet, to show what it lies over.
view Shadow(side: Side) {
  pane = sheets.pointed_at else return

  if sheets.is_apart and game.design.pattern.side_of(pane) != side {
    <path class="shadow" d={outline_of(pane)}/>
  }
}

// The outline of the pane that the message is about.
view RemarkOutline(side: Side) {
  pane = game.remarked_pane else return

  if game.remark?.is_silent() == true { return }

  // With the sheets together, only the top one's marks show.
  own_side = game.design.pattern.side_of(pane)

  if side == if sheets.gap == 0 { sheets.top } else { own_side } {
    <path class="remarked" class.beneath={side != own_side} d={outline_of(pane)}/>
  }
}

view Pane(pane: Size, side: Side) {
  live name = words.capitalized(words.pane_name(game.design.pattern, pane))

  <path
    id="pane-{pane}"
    class="pane"
    d={outline_of(pane)}
    role="button"
    aria-label="{@name}, {words.contents(game.board, pane)}"
    aria-description={words.surroundings(game.design.pattern, game.board.puzzle.rules, pane)}
    tabindex={if keys.tab_stop(side) == pane { 0 } else { -1 }}
    on.click={game.press(:touch(pane))}
    on.keydown={keys.press_on(pane, event)}
    on.focus={sheets.visit(pane, side)}
    on.blur={sheets.leave(pane)}
    on.pointerenter={sheets.point_at(pane)}
    on.pointerleave={sheets.leave(pane)}
  />
}

view Label(pane: Size) {
  <g class="label" data-pane={pane} transform={svg.moved_to(game.design.labels[pane])}>
    if game.board.placed[pane] is some(glass) {
      <Roundel glass={glass}/>
    } else if game.board.trial is some(open) and open.step_in(pane) is some(index) {
      <StepTile trial={open} index={index}/>
    } else if sheets.is_apart {
      for glass in game.board.notes[pane] { <Note glass={glass}/> }
    }
  </g>
}

view Note(glass: Glass) {
  <g class="note">
    <Mark glass={glass} x={note_spot(glass).x} y={note_spot(glass).y} scale={0.9}/>
  </g>
}

view ClueSign(index: Size) {
  live clue = game.board.puzzle.rules.clues[index]
  live standing = game.shown.standing(@clue)

  <g class="clue {@standing.name}" transform={svg.moved_to(game.design.patches[index].room.center)}>
    <Badge blend={@clue.blend} letter={words.patch_letter(index)} standing={@standing}/>
  </g>
}
