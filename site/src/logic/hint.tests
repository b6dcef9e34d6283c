import random
import ../catalog
import ../design { Design }

test "however far a player has got, and in whatever order, a hint rules out the other three" {
  set_time_limit(5m)
  puzzle = Design(each(catalog.all())).puzzle
  var board = Board(puzzle), rng = random.new(puzzle.solution.size + 100 * each(0..5))
  var order = List.filled_by(puzzle.solution.size, pane => Size(pane))
  rng.shuffle(edit order)
  for pane in order {
    some(:deduction(deduction)) =
      hint_for(board) else panic("there's no mistake, and a pane is empty")
    expect deduction.objections.map(((glass, _)) => glass)
      == Glass.all.filter(it => it != deduction.move.glass)
    board.place(Move { pane, glass: puzzle.solution[pane] })
  }

  expect hint_for(board) is none
}
