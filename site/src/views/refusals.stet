// What the page says and draws when a move is refused.
import ../game
import ../geometry/pattern { Side }
import ../logic/refusal { Refusal }
import ../logic/rules { Move }
import ../words
import ./svg
import ./trials { NothingFits }

pub view RefusalMessage(refusal: Refusal) {
  // These two only say how notes are made and erased, so they aren't colored as an alarm.
  live is_advice = refusal is :no_room_for_notes | :hidden_notes

  <p class.refusal={not @is_advice}>
    match refusal {
      :clash(move) => {
        name = move.glass.name
        "That pane shares an edge with a {name} one, so it can't be {name} too."
      }
      :no_room_for_notes => "Notes go on empty panes. Erase this one first, or turn Notes off."
      :hidden_notes => "This pane has notes. Slide the sheets apart to erase them."
      :crossed_patches(indexes) => {
        "No trial can open while "
        <Crossed patches={indexes}/>
      }
      :stuck_panes(panes) => {
        "No trial can open while "
        <NothingFits panes={panes}/>
      }
      :firm_glass => "That glass is firm, so it can't be changed during a trial."
      :notes_in_trial => "Your notes can't be changed during a trial."
      :dead_end => "Erase, change or undo a step before you take another."
      :blocked(move, obstacle) => {
        why = words.objection(move.glass, obstacle, game.board.puzzle.rules)
        "{words.capitalized(move.glass.name)} doesn't fit that pane: {why}."
      }
    }
  </p>
}

view Crossed(patches: [Size]) {
  live letters = patches.map(index => words.patch_letter(index)).join(", ")

  if patches.size == 1 { "patch {@letters} is crossed." } else { "patches {@letters} are crossed." }
}

// Lights up each edge that a glass was just refused for.
pub view ClashMarks(side: Side) {
  (move, clashes): (Move, List<Size>) = match game.remark {
    some(:refusal(:clash(move))) => (move, game.board.clashes(move))
    some(:refusal(:blocked(move, :neighbor(other)))) => (move, [other])
    else => return
  }

  if game.design.pattern.side_of(move.pane) != side { return }
  for other in clashes {
    line = game.design.pattern.lead_between(move.pane, other) else continue
    <polyline class="clash" points={svg.points(line)}/>
  }
}
