// A puzzle in play, with the glass and the notes that have been put in it.
import ./glass { Glass, mix }
import ./puzzle { Puzzle }
import ./rules { Clue, Coloring, Move }

pub type Board {
  pub readonly puzzle: Puzzle,
  pub readonly placed: Coloring,
  pub readonly notes: List<List<Glass>>,
}
  claim @placed.size == @puzzle.rules.pane_count() and @notes.size == @placed.size
  // Panes that share an edge never match, even partway through a game.
  claim every pane, others in @puzzle.rules.neighbors {
    every other in others { @placed[pane] is none or @placed[pane] != @placed[other] }
  }
  // A pane's notes are in the glasses' own order, so boards with the same notes are equal.
  claim every notes in @notes { notes == Glass.all.filter(glass => notes.has(glass)) }

pub fn Board.new(take puzzle: Puzzle) -> Board {
  claim result.puzzle == old puzzle and result.placed.all(glass => glass is none)
  claim result.notes.all(notes => notes.is_empty())

  Board { placed: puzzle.rules.blank(), notes: List.filled(puzzle.rules.pane_count(), []), puzzle }
}

// The neighbors that already have this move's glass.
pub fn Board.clashes(self, move: Move) -> List<Size> {
  require move.pane < @placed.size
  claim every other: Size {
    result.has(other)
      == (@puzzle.rules.neighbors[move.pane].has(other) and @placed[other] == move.glass)
  }

  @puzzle.rules.neighbors[move.pane].filter(other => @placed[other] == move.glass)
}

// Returns false, and changes nothing, if a neighbor has the same glass.
pub fn Board.place(edit self, move: Move) -> ignorable Bool {
  require move.pane < @placed.size
  spec neighbors = old @puzzle.rules.neighbors[move.pane]
  claim result == every other in neighbors { (old @placed)[other] != move.glass }
  claim if result { @placed[move.pane] == move.glass } else { identical(self, old self) }
  claim every pane in 0..@placed.size { pane == move.pane or @placed[pane] == (old @placed)[pane] }
  claim @puzzle == old @puzzle and @notes == old @notes

  // The right glass is only ever refused because a wrong one is next to it.
  claim if not result and move.glass == @puzzle.solution[move.pane] {
    any other in neighbors { @is_wrong(other) }
  }

  if not @clashes(move).is_empty() { return false }
  @placed[move.pane] = move.glass
  true
}

// Takes the glass out of a pane, which uncovers its notes. If it has no glass, the notes go.
pub fn Board.erase(edit self, pane: Size) {
  require pane < @placed.size
  claim @placed[pane] is none and @puzzle == old @puzzle
  claim if (old @placed)[pane] is none { @notes[pane].is_empty() } else { @notes == old @notes }
  claim every other in 0..@placed.size {
    other == pane
      or (@placed[other] == (old @placed)[other] and @notes[other] == (old @notes)[other])
  }

  if @placed[pane] is none { @notes[pane] = [] }
  @placed[pane] = none
}

pub fn Board.toggle_note(edit self, pane: Size, glass: Glass) {
  require pane < @placed.size
  claim @placed == old @placed and @puzzle == old @puzzle
  claim @notes[pane].has(glass) == not (old @notes)[pane].has(glass)
  claim every other: Glass {
    other == glass or @notes[pane].has(other) == (old @notes)[pane].has(other)
  }

  claim every other in 0..@notes.size { other == pane or @notes[other] == (old @notes)[other] }

  @notes[pane] = Glass.all.filter(it => @notes[pane].has(it) != (it == glass))
}

// A pane is wrong just when it has a glass that no solution has there.
pub fn Board.is_wrong(self, pane: Size) -> Bool {
  require pane < @placed.size
  claim result
    == (@placed[pane] is not none and every glasses: List<Glass> {
      if rules.solves(@puzzle.rules, glasses) { @placed[pane] != glasses[pane] }
    })

  @placed[pane] is not none and @placed[pane] != @puzzle.solution[pane]
}

pub fn Board.colored_count(self) -> Size { @placed.count(glass => glass is not none) }

pub fn Board.is_untouched(self) -> Bool {
  claim result
    == every pane in 0..@placed.size { @placed[pane] is none and @notes[pane].is_empty() }

  @colored_count() == 0 and @notes.all(notes => notes.is_empty())
}

// No coloring that keeps the rules is turned down, and no other is accepted.
pub fn Board.is_finished(self) -> Bool {
  claim result == any glasses: List<Glass> {
    rules.completes(@puzzle.rules, @placed, glasses) and @placed.all(glass => glass is not none)
  }

  @placed == @puzzle.solution.map(glass => some(glass))
}

pub type Standing = open | made | spoiled

// This goes by the clue's own two panes, so it gives nothing about the solution away.
pub fn Board.standing(self, clue: Clue) -> Standing {
  require @puzzle.rules.clues.has(clue)

  // A patch is ticked just when its panes hold its two glasses, whichever way round.
  spec held = (@placed[clue.front], @placed[clue.back])
  spec one = some(clue.blend.first)
  spec other = some(clue.blend.second)
  claim (result == :made) == (held == (one, other) or held == (other, one))

  // It's crossed just when no way of filling its empty panes would make the blend.
  claim (result != :spoiled) == any front: Glass {
    any back: Glass {
      mix(front, back) == clue.blend and (held.0 else front) == front and (held.1 else back) == back
    }
  }

  // A player who has made no mistake in those panes is never told of one.
  claim if result == :spoiled { @is_wrong(clue.front) or @is_wrong(clue.back) }

  match (@placed[clue.front], @placed[clue.back]) {
    (some(front), some(back)) => if mix(front, back) == clue.blend { :made } else { :spoiled }
    (some(glass), none) | (none, some(glass)) if not clue.blend.has(glass) => :spoiled
    else => :open
  }
}

// A tick or a cross can't be used to find out which sheet has which glass: it stays the same when
// the patch's two panes trade what they hold.
pub proof fn a_standing_ignores_the_sheets(board: Board, traded: Board, clue: Clue) {
  require board.puzzle.rules.clues.has(clue) and traded.puzzle.rules.clues.has(clue)
  require traded.placed[clue.front] == board.placed[clue.back]
  require traded.placed[clue.back] == board.placed[clue.front]
  claim traded.standing(clue) == board.standing(clue)
}

// The page tells a player who has filled every pane, and hasn't finished, to look for a cross.
pub proof fn a_full_board_is_finished_unless_a_patch_is_crossed(board: Board) {
  require board.colored_count() == board.placed.size
  claim board.is_finished()
    == every clue in board.puzzle.rules.clues { board.standing(clue) != :spoiled }

  spec glasses = board.placed.map(glass => glass else :ruby)
  prove if every clue in board.puzzle.rules.clues { board.standing(clue) != :spoiled } {
    rules.completes(board.puzzle.rules, board.placed, glasses)
  }
}
