import ./puzzle { Puzzle }
import ./rules { Clue }
import ./samples { small_rules, small_solution }

test "the small puzzle is solved without looking ahead" {
  expect Puzzle.of(small_rules(), 0)?.solution == some(small_solution)
}

test "rules with two solutions, or with none, make no puzzle" {
  rules = small_rules()
  expect Puzzle.of(rules.with_clues(rules.clues[..3]), 4) is none

  clash = Clue { front: 1, back: 5, blend: :navy }
  expect Puzzle.of(rules.with_clues(rules.clues + [clash]), 4) is none
}

// Panes 0, 1 and 2 all meet. Orange clues leave 0 and 1 to share ruby and gold, in some order, and
// a pink one makes 2 ruby or pearl.
fn shared_pair() -> Rules {
  Rules(6, [(0, 1), (1, 2), (2, 0)]).with_clues([
    Clue { front: 0, back: 3, blend: :orange },
    Clue { front: 1, back: 4, blend: :orange },
    Clue { front: 2, back: 5, blend: :pink },
  ])
}

test "a dead end lists the moves that lead to it" {
  rules = shared_pair()
  ruby = Move { pane: 2, glass: :ruby }
  expect reason_against(rules, rules.blank(), ruby, 1) is none
  expect reason_against(rules, rules.blank(), ruby, 2)
    == some(:dead_end([Move { pane: 0, glass: :gold }], 1))
}

test "a longer dead end gives its moves in the order that they're forced" {
  // Panes 0 to 4 make a ring. Orange clues leave 1 to 4 to take turns at ruby and gold.
  rules = Rules(9, [(0, 1), (1, 2), (2, 3), (3, 4), (4, 0)])
    .with_clues(List.filled_by(4, i => Clue { front: i + 1, back: i + 5, blend: :orange }))
  ruby = Move { pane: 0, glass: :ruby }
  forced: List<Move> = [
    Move { pane: 1, glass: :gold },
    Move { pane: 2, glass: :ruby },
    Move { pane: 3, glass: :gold },
  ]

  expect reason_against(rules, rules.blank(), ruby, 3) is none
  expect reason_against(rules, rules.blank(), ruby, 4) == some(:dead_end(forced, 4))
}

test "the solver places what's forced, and leaves what isn't" {
  expect deduce(shared_pair(), 1) == [none, none, none, none, none, none]
  expect deduce(shared_pair(), 2) == [none, none, :pearl, none, none, :ruby]
}
