import ./samples { small_rules, small_solution }

test "an edge makes two panes neighbors of each other" {
  expect small_rules().neighbors == [[1], [0, 2], [1], [4, 5], [3, 5], [3, 4]]
}

test "a solution keeps matching panes apart and makes every blend" {
  rules = small_rules()
  expect rules.is_solved_by(small_solution)
  expect not rules.is_solved_by([:ruby, :gold, :cobalt, :ruby, :gold, :cobalt])
  expect not rules.is_solved_by([:ruby, :gold, :cobalt, :ruby, :gold])
  expect rules.with_clues([]).is_solved_by([:ruby, :gold, :ruby, :ruby, :gold, :cobalt])
  expect not rules.with_clues([]).is_solved_by([:ruby, :gold, :gold, :ruby, :gold, :cobalt])
}

test "a clue doesn't say which sheet has which glass" {
  rules = Rules(2, []).with_clues([Clue { front: 0, back: 1, blend: :green }])
  expect rules.is_solved_by([:gold, :cobalt]) and rules.is_solved_by([:cobalt, :gold])
}

test "a move is blocked by a neighbor, or by a blend that it would spoil" {
  rules = small_rules()
  var placed = rules.blank()
  expect rules.obstacle(placed, Move { pane: 4, glass: :cobalt }) is none
  expect rules.obstacle(placed, Move { pane: 4, glass: :pearl }) == some(:clue(2))

  placed[2] = :cobalt
  expect rules.obstacle(placed, Move { pane: 4, glass: :cobalt }) == some(:clue(2))

  placed[0] = :ruby
  expect rules.obstacle(placed, Move { pane: 1, glass: :ruby }) == some(:neighbor(0))
}
