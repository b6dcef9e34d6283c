// A puzzle in play, with the glass and the notes that have been put in it.
import ./glass { Glass, mix }
import ./puzzle { Puzzle }
import ./rules { Clue, Coloring, Move }

pub type Board {
  pub readonly puzzle: Puzzle,
  pub readonly placed: Coloring,
  pub readonly notes: List<List<Glass>>,
}
  claim @placed.size == @puzzle.rules.pane_count() and @notes.size == @placed.size
  // Panes that share an edge never match, even partway through a game.
  claim every pane, others in @puzzle.rules.neighbors {
    every other in others { @placed[pane] is none or @placed[pane] != @placed[other] }
  }

pub fn Board.new(take puzzle: Puzzle) -> Board {
  claim result.puzzle == old puzzle and result.placed.all(glass => glass is none)

  Board { placed: puzzle.rules.blank(), notes: List.filled(puzzle.rules.pane_count(), []), puzzle }
}

// The neighbors that already have this move's glass.
pub fn Board.clashes(self, move: Move) -> List<Size> {
  require move.pane < @placed.size

  @puzzle.rules.neighbors[move.pane].filter(other => @placed[other] == move.glass)
}

// Returns false, and changes nothing, if a neighbor has the same glass.
pub fn Board.place(edit self, move: Move) -> ignorable Bool {
  require move.pane < @placed.size
  spec neighbors = old @puzzle.rules.neighbors[move.pane]
  claim result == every other in neighbors { (old @placed)[other] != move.glass }
  claim if result { @placed[move.pane] == move.glass } else { identical(self, old self) }
  claim every pane in 0..@placed.size { pane == move.pane or @placed[pane] == (old @placed)[pane] }
  claim @puzzle == old @puzzle and @notes == old @notes

  // The right glass is only ever refused because a wrong one is next to it.
  claim if not result and move.glass == @puzzle.solution[move.pane] {
    any other in neighbors { @is_wrong(other) }
  }

  if not @clashes(move).is_empty() { return false }
  @placed[move.pane] = move.glass
  true
}

// Takes the glass out of a pane, which uncovers its notes. If it has no glass, the notes go.
pub fn Board.erase(edit self, pane: Size) {
  require pane < @placed.size

  if @placed[pane] is none { @notes[pane] = [] }
  @placed[pane] = none
}

pub fn Board.toggle_note(edit self, pane: Size, glass: Glass) {
  require pane < @placed.size
  claim @placed == old @placed

  @notes[pane] = Glass.all.filter(it => @notes[pane].has(it) != (it == glass))
}

pub fn Board.is_wrong(self, pane: Size) -> Bool {
  @placed[pane] is not none and @placed[pane] != @puzzle.solution[pane]
}

pub fn Board.colored_count(self) -> Size { @placed.count(glass => glass is not none) }

pub fn Board.is_untouched(self) -> Bool {
  @colored_count() == 0 and @notes.all(notes => notes.is_empty())
}

// No coloring that keeps the rules is turned down, and no other is accepted.
pub fn Board.is_finished(self) -> Bool {
  claim result == any glasses: List<Glass> {
    rules.completes(@puzzle.rules, @placed, glasses) and @placed.all(glass => glass is not none)
  }

  @placed == @puzzle.solution.map(glass => some(glass))
}

pub type Standing = open | made | spoiled

// This goes by the clue's own two panes, so it gives nothing about the solution away.
pub fn Board.standing(self, clue: Clue) -> Standing {
  require @puzzle.rules.clues.has(clue)

  // A player who has made no mistake in those panes is never told of one.
  claim if result == :spoiled { @is_wrong(clue.front) or @is_wrong(clue.back) }

  match (@placed[clue.front], @placed[clue.back]) {
    (some(front), some(back)) => if mix(front, back) == clue.blend { :made } else { :spoiled }
    (some(glass), none) | (none, some(glass)) if not clue.blend.has(glass) => :spoiled
    else => :open
  }
}
