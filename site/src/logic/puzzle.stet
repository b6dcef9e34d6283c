// A set of rules that's fit to be played.
import ./glass { Glass }
import ./rules { Rules, solves }
import ./solver { Foresight }

// A puzzle has a solution, and no other.
pub type Puzzle { pub readonly rules: Rules, pub readonly solution: List<Glass> }
  claim solves(@rules, @solution)
  claim every glasses: List<Glass> {
    if solves(@rules, glasses) { glasses == @solution }
  }

// Returns none unless every pane can be worked out with this much foresight.
pub fn Puzzle.of(rules: Rules, foresight: Foresight) -> Puzzle? {
  claim if result is some(puzzle) { puzzle.rules == rules }

  var solution = List<Glass>()
  for glass in solver.deduce(rules, foresight) { solution.push(try glass) }
  if not rules.is_solved_by(solution) { return none }
  Puzzle { rules, solution }
}
