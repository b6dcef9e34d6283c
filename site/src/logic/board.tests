import ./samples { small_rules, small_solution }

fn small_board() -> Board {
  Board(Puzzle.of(small_rules(), 0) else panic("it has one solution"))
}

test "a glass is refused beside its match, but not behind it" {
  var board = small_board()
  board.place(Move { pane: 0, glass: :ruby })
  beside = Move { pane: 1, glass: :ruby }
  expect board.place(beside) fails Refusal.clash(beside)
  expect board.clashes(beside) == [0]
  board.place(Move { pane: 3, glass: :ruby })
  expect board.placed == [:ruby, none, none, :ruby, none, none]
}

test "a clue is open, then made or spoiled" {
  var board = small_board()
  green = board.puzzle.rules.clues[2]
  expect board.standing(green) == :open
  board.place(Move { pane: 4, glass: :pearl })
  expect board.standing(green) == :spoiled
  board.place(Move { pane: 4, glass: :cobalt })
  expect board.standing(green) == :open
  board.place(Move { pane: 2, glass: :cobalt })
  expect board.standing(green) == :spoiled

  // This isn't the solution's way round, but it does make green.
  board.place(Move { pane: 2, glass: :gold })
  expect board.standing(green) == :made
}

test "notes last under a glass, until the pane is erased a second time, with them in sight" {
  var board = small_board()
  for glass in [Glass.pearl, Glass.gold, Glass.ruby, Glass.gold] { board.toggle_note(1, glass) }
  board.place(Move { pane: 1, glass: :gold })
  expect board.note(1, :cobalt) fails Refusal.no_room_for_notes
  board.erase(1, are_notes_shown: each(true, false))
  expect board.erase(1, are_notes_shown: false) fails Refusal.hidden_notes
  expect board.notes[1] == [:ruby, :pearl] and not board.is_untouched()
  board.erase(1, are_notes_shown: true)
  expect board.is_untouched()
}

test "a board is finished by its last right glass, and not by being full" {
  var board = small_board()
  for pane, glass in small_solution[..5] { board.place(Move { pane, glass }) }
  expect not board.is_finished()
  board.place(Move { pane: 5, glass: :cobalt })
  expect board.colored_count() == 6 and not board.is_finished()
  board.place(Move { pane: 5, glass: :pearl })
  expect board.is_finished()
}

test "a trial is refused for its crossed patches first, and then for a pane that nothing fits" {
  var board = small_board()
  board.place(Move { pane: 4, glass: :cobalt })
  expect board.open_trial() fails Refusal.stuck_panes([2])
  board.place(Move { pane: 3, glass: :pearl })
  expect board.open_trial() fails Refusal.crossed_patches([0, 1])
}

test "a dropped trial leaves the firm glass and the notes as they were" {
  var board = small_board()
  board.place(Move { pane: 0, glass: :ruby })
  board.toggle_note(1, :pearl)
  before = copy board
  board.open_trial()
  expect board.trial is not none
  expect board.erase_step(0) fails Refusal.firm_glass
  expect board.erase_step(1) fails Refusal.notes_in_trial
  board.take_step(Move { pane: 1, glass: :gold })
  expect board.as_shown().placed[..2] == [:ruby, :gold] and board.placed == before.placed
  board.drop_trial()
  expect board == before
}

test "a trial is kept by its last step, or when asked, but not at a dead end" {
  var board = small_board()
  board.open_trial()
  board.take_step(Move { pane: 4, glass: :cobalt })
  board.keep_trial()
  expect board.colored_count() == 0
  board.take_step(Move { pane: 4, glass: :gold })
  board.keep_trial()
  expect board.colored_count() == 1
  board.open_trial()
  expect board.trial is not none
  for pane, glass in small_solution {
    if pane != 4 { board.take_step(Move { pane, glass }) }
  }

  expect board.trial is none and board.is_finished()
  board.open_trial()
  expect board.trial is none
}

test "the step that fills the window clears notes for every step" {
  var board = small_board()
  for pane in 0..6 {
    for glass in Glass.all { board.toggle_note(pane, glass) }
  }

  board.open_trial()
  for pane, glass in small_solution {
    expect board.notes.all(notes => notes == Glass.all)
    board.take_step(Move { pane, glass })
  }

  expect board.notes[..3] == [[:ruby, :cobalt, :pearl], [:gold, :pearl], [:ruby, :cobalt, :pearl]]
  expect board.notes[3..] == [[:ruby, :cobalt], [:gold, :cobalt], [:cobalt, :pearl]]
}

test "ruling out narrows a pane's notes, or notes the other glasses that fit" {
  cases: List<(List<Glass>, List<Glass>)> = [
    ([], [:gold]),
    ([:ruby, :cobalt], [:ruby]),
    ([:cobalt], []),
    ([:pearl], [:pearl]),
  ]

  (before, after) = each(cases)
  var board = small_board()
  for glass in before { board.toggle_note(4, glass) }
  board.resume_trial([Move { pane: 4, glass: :cobalt }])
  board.rule_out()
  expect board.notes == [[], [], [], [], after, []] and board.trial is none
}
