// A puzzle in play, with the glass and the notes that have been put in it.
import ./glass { Glass, mix }
import ./puzzle { Puzzle }
import ./refusal { Refusal }
import ./rules { Clue, Coloring, Move }
import ./solver
import ./trial { Trial }

pub type Board {
  pub readonly puzzle: Puzzle,
  pub readonly placed: Coloring,
  pub readonly notes: List<List<Glass>>,
  // While a trial is open, `placed` is the firm glass, and doesn't have the steps.
  pub readonly trial: Trial? = none,
}
  claim @placed.size == @puzzle.rules.pane_count() and @notes.size == @placed.size
  // Panes that share an edge never match, even partway through a game.
  claim every pane, others in @puzzle.rules.neighbors {
    every other in others { @placed[pane] is none or @placed[pane] != @placed[other] }
  }
  // A pane's notes are in the glasses' own order, so boards with the same notes are equal.
  claim every notes in @notes { notes == Glass.all.filter(glass => notes.has(glass)) }
  // A trial is of this window, has the firm glass that it opened with, and has a pane left to fill.
  claim if @trial is some(open) {
    open.rules == @puzzle.rules and open.firm == @placed and open.placed().has(none)
  }

pub fn Board.new(take puzzle: Puzzle) -> Board {
  claim result.puzzle == old puzzle and result.placed.all(glass => glass is none)
  claim result.notes.all(notes => notes.is_empty()) and result.trial is none

  Board { placed: puzzle.rules.blank(), notes: List.filled(puzzle.rules.pane_count(), []), puzzle }
}

// The neighbors that already have this move's glass.
pub fn Board.clashes(self, move: Move) -> List<Size> {
  require move.pane < @placed.size
  claim every other: Size {
    result.has(other)
      == (@puzzle.rules.neighbors[move.pane].has(other) and @placed[other] == move.glass)
  }

  @puzzle.rules.neighbors[move.pane].filter(other => @placed[other] == move.glass)
}

// The glass goes from its neighbors' notes. It's refused if a neighbor has the same glass.
pub fn Board.place(edit self, move: Move) {
  require move.pane < @placed.size and @trial is none
  spec neighbors = old @puzzle.rules.neighbors[move.pane]
  claim succeeds == every other in neighbors { (old @placed)[other] != move.glass }
  claim if succeeds { @placed[move.pane] == move.glass } else { identical(self, old self) }
  claim if fails refusal { refusal == :clash(move) }
  claim every pane in 0..@placed.size { pane == move.pane or @placed[pane] == (old @placed)[pane] }
  claim @puzzle == old @puzzle and @trial is none

  // That glass goes from the neighbors' notes, and no other note comes or goes.
  claim every pane, notes in old @notes {
    every glass: Glass {
      is_cleared = succeeds and glass == move.glass and neighbors.has(pane)
      @notes[pane].has(glass) == (notes.has(glass) and not is_cleared)
    }
  }

  // A right glass never costs a pane the note of its own right glass.
  claim if move.glass == @puzzle.solution[move.pane] {
    every pane, right in @puzzle.solution {
      @notes[pane].has(right) == (old @notes)[pane].has(right)
    }
  }

  // The right glass is only ever refused because a wrong one is next to it.
  claim if fails and move.glass == @puzzle.solution[move.pane] {
    any other in neighbors { @is_wrong(other) }
  }

  if not @clashes(move).is_empty() { fail Refusal.clash(move) }
  @placed[move.pane] = move.glass
  @clear_notes_beside([move])
}

fn Board.clear_notes_beside(edit self, moves: [Move]) {
  claim @puzzle == old @puzzle and @placed == old @placed and @trial == old @trial
  claim every pane, notes in old @notes {
    every glass: Glass {
      is_cleared = any move in moves {
        move.glass == glass and @puzzle.rules.neighbors[pane].has(move.pane)
      }

      @notes[pane].has(glass) == (notes.has(glass) and not is_cleared)
    }
  }

  @notes = List.filled_by(@notes.size, pane => {
    beside = moves.filter(move => @puzzle.rules.neighbors[pane].has(move.pane))
    Glass.all.filter(glass => @notes[pane].has(glass) and beside.all(move => move.glass != glass))
  })
}

// Takes the glass out of a pane, which uncovers its notes. If it has no glass, the notes go, but
// only if the player can see them.
pub fn Board.erase(edit self, pane: Size, are_notes_shown: Bool) {
  require pane < @placed.size and @trial is none
  spec is_empty = (old @placed)[pane] is none
  claim @placed[pane] is none and @puzzle == old @puzzle
  claim if is_empty and are_notes_shown { @notes[pane].is_empty() } else { @notes == old @notes }
  claim fails == (is_empty and not @notes[pane].is_empty())
  claim if fails refusal { refusal == :hidden_notes }
  claim every other in 0..@placed.size {
    other == pane
      or (@placed[other] == (old @placed)[other] and @notes[other] == (old @notes)[other])
  }

  if @placed[pane] is none and not @notes[pane].is_empty() {
    if not are_notes_shown { fail Refusal.hidden_notes }
    @notes[pane] = []
  }

  @placed[pane] = none
}

// The player can only change the notes of an empty pane, since a glass covers them.
pub fn Board.note(edit self, pane: Size, glass: Glass) {
  require pane < @placed.size and @trial is none
  claim fails == (@placed[pane] is not none)
  claim @placed == old @placed and @puzzle == old @puzzle and @trial is none
  claim every other, notes in old @notes {
    every noted: Glass {
      is_toggled = succeeds and other == pane and noted == glass
      @notes[other].has(noted) == (notes.has(noted) != is_toggled)
    }
  }

  if @placed[pane] is not none { fail Refusal.no_room_for_notes }
  @toggle_note(pane, glass)
}

pub fn Board.toggle_note(edit self, pane: Size, glass: Glass) {
  require pane < @placed.size and @trial is none
  claim @placed == old @placed and @puzzle == old @puzzle and @trial is none
  claim @notes[pane].has(glass) == not (old @notes)[pane].has(glass)
  claim every other: Glass {
    other == glass or @notes[pane].has(other) == (old @notes)[pane].has(other)
  }

  claim every other in 0..@notes.size { other == pane or @notes[other] == (old @notes)[other] }

  @notes[pane] = Glass.all.filter(it => @notes[pane].has(it) != (it == glass))
}

// Whether it has the same puzzle, firm glass and notes, whatever has become of its trial.
spec fn Board.has_the_work_of(self, other: Board) -> Bool {
  @puzzle == other.puzzle and @placed == other.placed and @notes == other.notes
}

// Whether each glass that has become firm is gone from its neighbors' notes, and no other note has
// come or gone.
spec fn Board.has_cleared_notes_since(self, before: Board) -> Bool {
  every pane, notes in before.notes {
    every glass: Glass {
      is_cleared = any other in @puzzle.rules.neighbors[pane] {
        @placed[other] == glass and before.placed[other] != glass
      }

      @notes[pane].has(glass) == (notes.has(glass) and not is_cleared)
    }
  }
}

// It's refused if a patch is crossed, or nothing fits some empty pane. A finished window has
// nothing to suppose, and stays as it is.
pub fn Board.open_trial(edit self) {
  require @trial is none
  spec before = old self
  spec has_a_cross = any clue in before.puzzle.rules.clues { before.standing(clue) == :spoiled }
  spec stuck = trial.stuck_panes(before.puzzle.rules, before.placed)
  claim @has_the_work_of(old self)
  claim fails == (has_a_cross or not stuck.is_empty())
  claim (@trial is not none) == (succeeds and not @is_finished())
  claim if @trial is some(open) { open.steps.is_empty() }

  proof the_rules_show_a_cross_and_the_end(self)
  crossed = @crossed_patches()
  if not crossed.is_empty() { fail Refusal.crossed_patches(crossed) }
  panes = trial.stuck_panes(@puzzle.rules, @placed)
  if not panes.is_empty() { fail Refusal.stuck_panes(panes) }
  @resume_trial([])
}

// The indexes of their clues.
fn Board.crossed_patches(self) -> List<Size> {
  claim result.is_empty() == every clue in @puzzle.rules.clues { @standing(clue) != :spoiled }

  indexes: List<Size> = List.filled_by(@puzzle.rules.clues.size, index => index)
  indexes.filter(index => @standing(@puzzle.rules.clues[index]) == :spoiled)
}

// Opens a trial that has these steps already, unless they couldn't have been played.
pub fn Board.resume_trial(edit self, steps: [Move]) {
  require @trial is none
  claim @has_the_work_of(old self)
  claim if @trial is some(open) { open.steps == steps }
  claim (@trial is not none)
    == (Trial.of(@puzzle.rules, @placed, steps) is some(open) and open.placed().has(none))

  open = Trial.of(@puzzle.rules, @placed, steps) else return
  if open.placed().has(none) { @trial = open }
}

// Takes a new step, or changes an old one. A step that fills the window keeps the trial.
pub fn Board.take_step(edit self, move: Move) {
  require move.pane < @placed.size and @trial is not none
  claim if old @trial is some(before) { fails == (before.refusal(move) is not none) }
  claim if fails { identical(self, old self) }
  claim if succeeds and old @trial is some(before) and @trial is some(after) {
    after.steps == before.steps[..before.steps_before(move.pane)] + [move]
  }

  claim if @trial is not none { @has_the_work_of(old self) } else { @is_finished() }
  claim @puzzle == old @puzzle and @has_cleared_notes_since(old self)
  claim every pane, glass in old @placed { glass is none or @placed[pane] == glass }

  var open = @trial else panic("a trial is open")
  open.put(move)
  if open.placed().has(none) {
    @trial = open
  } else {
    @make_firm(open)
    proof the_rules_show_a_cross_and_the_end(self)
  }
}

// Takes out the step in a pane, and those after it. Firm glass and notes are refused.
pub fn Board.erase_step(edit self, pane: Size) {
  require pane < @placed.size and @trial is not none
  claim @has_the_work_of(old self) and @trial is not none
  claim fails
    == (@placed[pane] is not none
      or (old @as_shown().placed[pane] is none and not @notes[pane].is_empty()))
  claim if fails { identical(self, old self) }
  claim if old @trial is some(before) and @trial is some(after) {
    after.steps == before.steps[..before.steps_before(pane)]
  }

  var open = @trial else panic("a trial is open")
  if @placed[pane] is not none { fail Refusal.firm_glass }
  if open.step_in(pane) is none and not @notes[pane].is_empty() { fail Refusal.notes_in_trial }
  open.erase(pane)
  @trial = open
}

// The board as the player sees it, where a trial's steps count as glass.
pub fn Board.as_shown(self) -> Board {
  claim result.puzzle == @puzzle and result.notes == @notes and result.trial is none
  claim result.placed == if @trial is some(open) { open.placed() } else { @placed }

  open = @trial else return self
  Board { ..self, placed: open.placed(), trial: none }
}

// Makes the steps firm, unless they're at a dead end.
pub fn Board.keep_trial(edit self) {
  claim if old @trial is some(open) and open.is_at_dead_end() {
    self == old self
  } else {
    @placed == (old @as_shown()).placed and @trial is none
  }

  claim @puzzle == old @puzzle and @has_cleared_notes_since(old self)

  open = @trial else return
  if open.is_at_dead_end() { return }
  @make_firm(open)
}

// An open trial never changes a note, so its steps only clear them now.
fn Board.make_firm(edit self, kept: Trial) {
  require kept.rules == @puzzle.rules and kept.firm == @placed
  claim @puzzle == old @puzzle and @placed == kept.placed() and @trial is none
  claim @has_cleared_notes_since(old self)

  @placed = kept.placed()
  @trial = none
  @clear_notes_beside(kept.steps)
}

pub fn Board.drop_trial(edit self) {
  claim @has_the_work_of(old self) and @trial is none

  @trial = none
}

// Drops a trial that has disproved its first step, and takes that glass out of the pane's notes.
pub fn Board.rule_out(edit self) {
  spec disproved = old @trial?.disproved()
  claim @puzzle == old @puzzle and @placed == old @placed
  claim if disproved is none { identical(self, old self) } else { @trial is none }
  claim if disproved is some(move) {
    every pane, notes in old @notes {
      if pane != move.pane {
        @notes[pane] == notes
      } else {
        every glass: Glass {
          was_possible = if notes.is_empty() {
            rules.fits(@puzzle.rules, @placed, Move { pane, glass })
          } else {
            notes.has(glass)
          }

          @notes[pane].has(glass) == (was_possible and glass != move.glass)
        }
      }
    }
  }

  // If the firm glass is right, the pane's right glass is noted, unless the player had left it out.
  claim if disproved is some(move) and every pane in 0..@placed.size { not @is_wrong(pane) } {
    (before, right) = ((old @notes)[move.pane], @puzzle.solution[move.pane])
    @notes[move.pane].has(right) == (before.is_empty() or before.has(right))
  }

  move = @trial?.disproved() else return
  possible = if @notes[move.pane].is_empty() {
    solver.options(@puzzle.rules, @placed, move.pane)
  } else {
    @notes[move.pane]
  }

  @notes[move.pane] = Glass.all.filter(glass => possible.has(glass) and glass != move.glass)
  @trial = none
}

// A pane is wrong just when it has a glass that no solution has there.
pub fn Board.is_wrong(self, pane: Size) -> Bool {
  require pane < @placed.size
  claim result
    == (@placed[pane] is not none and every glasses: List<Glass> {
      if rules.solves(@puzzle.rules, glasses) { @placed[pane] != glasses[pane] }
    })

  @placed[pane] is not none and @placed[pane] != @puzzle.solution[pane]
}

pub fn Board.colored_count(self) -> Size { @placed.count(glass => glass is not none) }

pub fn Board.is_untouched(self) -> Bool {
  claim result
    == every pane in 0..@placed.size { @placed[pane] is none and @notes[pane].is_empty() }

  @colored_count() == 0 and @notes.all(notes => notes.is_empty())
}

// No coloring that keeps the rules is turned down, and no other is accepted.
pub fn Board.is_finished(self) -> Bool {
  claim result == any glasses: List<Glass> {
    rules.completes(@puzzle.rules, @placed, glasses) and @placed.all(glass => glass is not none)
  }

  @placed == @puzzle.solution.map(glass => some(glass))
}

pub type Standing = open | made | spoiled

// This goes by the clue's own two panes, so it gives nothing about the solution away.
pub fn Board.standing(self, clue: Clue) -> Standing {
  require @puzzle.rules.clues.has(clue)

  // A patch is ticked just when its panes hold its two glasses, whichever way round.
  spec held = (@placed[clue.front], @placed[clue.back])
  spec one = some(clue.blend.first)
  spec other = some(clue.blend.second)
  claim (result == :made) == (held == (one, other) or held == (other, one))

  // It's crossed just when no way of filling its empty panes would make the blend.
  claim (result != :spoiled) == any front: Glass {
    any back: Glass {
      mix(front, back) == clue.blend and (held.0 else front) == front and (held.1 else back) == back
    }
  }

  // A player who has made no mistake in those panes is never told of one.
  claim if result == :spoiled { @is_wrong(clue.front) or @is_wrong(clue.back) }

  match (@placed[clue.front], @placed[clue.back]) {
    (some(front), some(back)) => if mix(front, back) == clue.blend { :made } else { :spoiled }
    (some(glass), none) | (none, some(glass)) if not clue.blend.has(glass) => :spoiled
    else => :open
  }
}

// A tick or a cross can't be used to find out which sheet has which glass: it stays the same when
// the patch's two panes trade what they hold.
pub proof fn a_standing_ignores_the_sheets(board: Board, traded: Board, clue: Clue) {
  require board.puzzle.rules.clues.has(clue) and traded.puzzle.rules.clues.has(clue)
  require traded.placed[clue.front] == board.placed[clue.back]
  require traded.placed[clue.back] == board.placed[clue.front]
  claim traded.standing(clue) == board.standing(clue)
}

// The page tells a player who has filled every pane, and hasn't finished, to look for a cross.
pub proof fn a_full_board_is_finished_unless_a_patch_is_crossed(board: Board) {
  require board.colored_count() == board.placed.size
  claim board.is_finished()
    == every clue in board.puzzle.rules.clues { board.standing(clue) != :spoiled }

  spec glasses = board.placed.map(glass => glass else :ruby)
  prove if every clue in board.puzzle.rules.clues { board.standing(clue) != :spoiled } {
    rules.completes(board.puzzle.rules, board.placed, glasses)
  }
}

// A trial can't look at the answer, so this is how it knows of a cross, and of the end.
proof fn the_rules_show_a_cross_and_the_end(board: Board) {
  spec keeps_the_rules = trial.keeps_the_rules(board.puzzle.rules, board.placed)
  claim keeps_the_rules
    == every clue in board.puzzle.rules.clues { board.standing(clue) != :spoiled }
  claim if keeps_the_rules { board.is_finished() == not board.placed.has(none) }

  if not board.placed.has(none) { a_full_board_is_finished_unless_a_patch_is_crossed(board) }
}
