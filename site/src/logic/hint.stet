// Help that starts from what the player has done so far.
import ./board { Board }
import ./glass { Glass }
import ./rules { Move }
import ./solver { Foresight, Reason }

const farthest: Foresight = 4

// A move to make, and why each other glass won't do.
pub data Step { move: Move, objections: List<(Glass, Reason)> }

pub type Hint = mistake(pane: Size) | step(Step)

pub fn Hint.pane(self) -> Size {
  match self {
    :mistake(pane) => pane
    :step(step) => step.move.pane
  }
}

// Nothing that's built on a mistake can be trusted, so a mistake is pointed out first.
pub fn hint_for(board: Board) -> Hint? {
  claim (result is none) == board.is_finished()
  claim if result is some(:mistake(pane)) { board.is_wrong(pane) }
  claim if result is some(:step(step)) {
    board.placed[step.move.pane] is none
      and step.move.glass == board.puzzle.solution[step.move.pane]
  }

  for pane in 0..board.placed.size {
    if board.is_wrong(pane) { return :mistake(pane) }
  }

  empty = try board.placed.find_where(glass => glass is none)
  move = solver.next_move(board.puzzle.rules, board.placed, farthest)
    else Move { pane: empty, glass: board.puzzle.solution[empty] }
  :step(Step { move, objections: objections_at(board, move.pane) })
}

// Gives the shortest reason against each glass that has one.
fn objections_at(board: Board, pane: Size) -> List<(Glass, Reason)> {
  var found = List<(Glass, Reason)>()
  for glass in Glass.all {
    for ahead in 0..=farthest {
      reason =
        solver.rule_out(board.puzzle.rules, board.placed, Move { pane, glass }, ahead) else continue
      found.push((glass, reason))
      break
    }
  }

  found
}

// The other panes that the reasons speak of, in the order that they come up.
pub fn Step.panes_mentioned(self) -> List<Size> {
  var panes = List<Size>()
  for (_, reason) in @objections {
    :dead_end(forced, stuck) = reason else continue
    for pane in forced.map(move => move.pane) + [stuck] {
      if not panes.has(pane) { panes.push(pane) }
    }
  }

  panes
}
