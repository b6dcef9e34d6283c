// Help that starts from what the player has done so far.
import ./board { Board }
import ./glass { Glass }
import ./rules { Move }
import ./solver { Foresight, Reason }

const farthest: Foresight = 4

// A move to make, and why each other glass won't do.
pub data Deduction { move: Move, objections: List<(Glass, Reason)> }

pub type Hint = mistake(pane: Size) | deduction(Deduction)

pub fn Hint.pane(self) -> Size {
  match self {
    :mistake(pane) => pane
    :deduction(deduction) => deduction.move.pane
  }
}

spec fn are_true(objections: [(Glass, Reason)], board: Board, pane: Size) -> Bool {
  every (glass, reason) in objections {
    solver.is_true(reason, board.puzzle.rules, board.placed, Move { pane, glass })
  }
}

spec fn speaks_of(objections: [(Glass, Reason)], glass: Glass) -> Bool {
  any objection in objections { objection.0 == glass }
}

// Nothing that's built on a mistake can be trusted, so a mistake is pointed out first.
pub fn hint_for(board: Board) -> Hint? {
  claim (result is none) == board.is_finished()
  claim if result is some(:mistake(pane)) { pane < board.placed.size and board.is_wrong(pane) }
  claim if result is some(:deduction(deduction)) {
    deduction.move.pane < board.placed.size
      and board.placed[deduction.move.pane] is none
      and deduction.move.glass == board.puzzle.solution[deduction.move.pane]
  }

  // A deduction never builds on a mistake, and so the board won't refuse it.
  claim if result is some(:deduction(deduction)) {
    every pane in 0..board.placed.size { not board.is_wrong(pane) }
      and rules.fits(board.puzzle.rules, board.placed, deduction.move)
  }

  // Each reason is true of the board as it stands, and none is against the right glass.
  claim if result is some(:deduction(deduction)) {
    are_true(deduction.objections, board, deduction.move.pane)
      and not speaks_of(deduction.objections, deduction.move.glass)
  }

  // Whenever the solver can find a move, there's a reason against each of the other three glasses.
  claim if result is some(:deduction(deduction))
      and solver.next_move(board.puzzle.rules, board.placed, farthest) is not none {
    every glass: Glass {
      glass == deduction.move.glass or speaks_of(deduction.objections, glass)
    }
  }

  // The page words this case as "patch A gets its gold from the other sheet".
  claim if result is some(:deduction(deduction)) {
    every (glass, reason) in deduction.objections {
      if reason is :blocked(:clue(index)) and board.puzzle.rules.clues[index].blend.has(glass) {
        board.puzzle.rules.clues[index].partner(deduction.move.pane) is some(partner)
          and board.placed[partner] == glass
      }
    }
  }

  for pane in 0..board.placed.size {
    if board.is_wrong(pane) { return :mistake(pane) }
  }

  empty = try board.placed.find_where(glass => glass is none)
  move = solver.next_move(board.puzzle.rules, board.placed, farthest)
    else Move { pane: empty, glass: board.puzzle.solution[empty] }
  :deduction(Deduction { move, objections: objections_at(board, move.pane) })
}

// Gives the shortest reason against each glass that has one.
fn objections_at(board: Board, pane: Size) -> List<(Glass, Reason)> {
  require pane < board.placed.size
  claim are_true(result, board, pane)
  claim every glass: Glass {
    if solver.has_reason_against(board.puzzle.rules, board.placed, Move { pane, glass }, farthest) {
      speaks_of(result, glass)
    }
  }

  var found = List<(Glass, Reason)>()
  for glass in Glass.all {
    for ahead in 0..=farthest {
      reason = solver.reason_against(board.puzzle.rules, board.placed, Move { pane, glass }, ahead)
        else continue
      found.push((glass, reason))
      break
    }
  }

  found
}

// The other panes that the reasons speak of, in the order that they come up.
pub fn Deduction.panes_mentioned(self) -> List<Size> {
  var panes = List<Size>()
  for (_, reason) in @objections {
    :dead_end(forced, stuck) = reason else continue
    for pane in forced.map(move => move.pane) + [stuck] {
      if not panes.has(pane) { panes.push(pane) }
    }
  }

  panes
}
