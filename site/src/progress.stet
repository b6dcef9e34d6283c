// The work that's kept in the browser between visits.
import json { Json }
import ./catalog { WindowId }
import ./logic/board { Board }
import ./logic/glass { Glass }
import ./logic/puzzle { Puzzle }
import ./logic/rules { Move }
import ./logic/trial { Trial }

// What's been done to one window. The puzzle isn't kept, since it's made again from its name.
pub data Work {
  placed: List<Glass?> = [],
  notes: List<List<Glass>> = [],
  is_finished: Bool = false,
  // The steps of the trial that's open, in order. They aren't in `placed`.
  trial: List<Move>? = none,
}

// Both fields name windows by their slugs.
pub data Progress { latest: Text = "", windows: Map<Text, Work> = Map() }
pub Progress is Json

pub fn Progress.work_on(self, id: WindowId) -> Work { @windows.get(id.slug()) else Work {} }

// The next window that's still to be finished, going round to the first after the last.
pub fn Progress.unfinished_after(self, id: WindowId) -> WindowId? {
  claim if result is some(next) { not @work_on(next).is_finished }

  all = catalog.all()
  at = try all.find(id)
  (all[at + 1..] + all[..at]).first_where(other => not @work_on(other).is_finished)
}

// Takes what has changed between two versions of another save, but for the windows that have
// changed here too.
pub fn Progress.take_changes(edit self, before: Progress, after: Progress) {
  claim every slug: Text {
    is_taken = after.windows.has(slug) and (old @windows).get(slug) == before.windows.get(slug)
    @windows.get(slug) == if is_taken { after.windows.get(slug) } else { (old @windows).get(slug) }
  }

  if @latest == before.latest { @latest = after.latest }
  for slug, work in after.windows {
    if @windows.get(slug) == before.windows.get(slug) { @windows[slug] = work }
  }
}

pub fn Work.of(board: Board) -> Work {
  claim result.is_finished == board.is_finished() and result.placed == board.placed

  Work {
    placed: board.placed,
    notes: board.notes,
    is_finished: board.is_finished(),
    trial: board.trial?.steps,
  }
}

spec fn Work.has_note(self, pane: Int, glass: Glass) -> Bool {
  0 <= pane < @notes.size and @notes[pane].has(glass)
}

// Saved work may have been edited by hand, so it's replayed as moves, which can't break a rule.
pub fn Work.replayed(self, puzzle: Puzzle) -> Board {
  claim result.puzzle == puzzle

  // A pane gets the glass that was saved for it, unless an earlier neighbor has taken that glass.
  claim every pane, neighbors in puzzle.rules.neighbors {
    saved = @placed.get(pane) else none
    is_taken = any other in neighbors { other < pane and result.placed[other] == saved }
    result.placed[pane] == if is_taken { none } else { saved }
  }

  claim every pane, notes in result.notes {
    every glass: Glass { notes.has(glass) == @has_note(pane, glass) }
  }

  // A trial comes back whole, or not at all if it couldn't have been played.
  claim if result.trial is some(open) { @trial == open.steps }
  claim if @trial is some(steps) {
    (result.trial is not none)
      == (Trial.of(puzzle.rules, result.placed, steps) is some(open) and open.placed().has(none))
  }

  var board = Board(puzzle)
  for pane in 0..puzzle.rules.pane_count() {
    invariant every notes in board.notes {
      every glass: Glass { not notes.has(glass) }
    }

    // A glass that's refused is left out.
    some(some(glass)) = @placed.get(pane) else continue
    board.place(Move { pane, glass }) catch _ { continue }
  }

  // The notes come after all of the glass, which would otherwise clear some that were saved.
  for pane in 0..puzzle.rules.pane_count() {
    invariant every other, notes in board.notes {
      every glass: Glass {
        notes.has(glass) == (other < pane and @has_note(other, glass))
      }
    }

    notes = @notes.get(pane) else continue
    for glass in Glass.all {
      if notes.has(glass) { board.toggle_note(pane, glass) }
    }
  }

  if @trial is some(steps) { board.resume_trial(steps) }
  board
}

// Whatever a player had on the board is there again when they come back.
pub proof fn saved_work_comes_back(board: Board) {
  claim Work.of(board).replayed(board.puzzle) == board
}
