// The work that's kept in the browser between visits.
import json { Json }
import ./catalog { WindowId }
import ./logic/board { Board }
import ./logic/glass { Glass }
import ./logic/puzzle { Puzzle }
import ./logic/rules { Move }

// What's been done to one window. The puzzle isn't kept, since it's made again from its name.
pub data Work {
  placed: List<Glass?> = [],
  notes: List<List<Glass>> = [],
  is_finished: Bool = false,
}

// Both fields name windows by their slugs.
pub data Progress { latest: Text = "", windows: Map<Text, Work> = Map() }
pub Progress is Json

pub fn Progress.work_on(self, id: WindowId) -> Work { @windows.get(id.slug()) else Work {} }

// The next window that's still to be finished, going round to the first after the last.
pub fn Progress.unfinished_after(self, id: WindowId) -> WindowId? {
  all = catalog.all()
  at = try all.find(id)
  (all[at + 1..] + all[..at]).first_where(other => not @work_on(other).is_finished)
}

pub fn Work.of(board: Board) -> Work {
  Work { placed: board.placed, notes: board.notes, is_finished: board.is_finished() }
}

// Saved work may have been edited by hand, so it's replayed as moves, which can't break a rule.
pub fn Work.replayed(self, puzzle: Puzzle) -> Board {
  var board = Board(puzzle)
  for pane in 0..puzzle.rules.pane_count() {
    if @placed.get(pane) is some(some(glass)) { board.place(Move { pane, glass }) }
    notes = @notes.get(pane) else continue
    for glass in Glass.all {
      if notes.has(glass) { board.toggle_note(pane, glass) }
    }
  }

  board
}
