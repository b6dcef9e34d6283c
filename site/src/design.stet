// A whole window, ready to play: a pattern, and a puzzle whose clues can be read on it.
import ./catalog { WindowId }
import ./geometry/overlap { Overlap, overlaps_of }
import ./geometry/pattern { Pattern }
import ./geometry/point { Point }
import ./logic/puzzle { Puzzle }
import ./logic/rules { Clue, Rules }
import ./logic/setter

// A pane's symbol, or its notes, are drawn in a circle of this radius.
pub const label_radius = 19.0

const drafts_to_compare = 4
const most_tries = 20

pub type Design {
  pub readonly pattern: Pattern,
  pub readonly overlaps: List<Overlap>,
  pub readonly puzzle: Puzzle,
  // Where each clue is shown, in the order of the clues.
  pub readonly patches: List<Overlap>,
  // Where each pane's symbol goes.
  pub readonly labels: List<Point>,
}
  // Every clue is shown where its own two panes overlap, and that overlap is large enough to read.
  claim @patches.size == @puzzle.rules.clues.size
  claim every i, clue in @puzzle.rules.clues {
    @patches[i].front == clue.front and @patches[i].back == clue.back and @patches[i].is_readable()
  }
  // The puzzle is this pattern's: it has the same panes, and its neighbors are the pattern's leads.
  claim is_played_on(@puzzle.rules, @pattern) and @labels.size == @pattern.pane_count()
  // Every clue joins a pane of the front sheet to one of the back.
  claim every patch in @patches { patch.joins_the_sheets(@pattern) }

spec fn is_played_on(rules: Rules, pattern: Pattern) -> Bool {
  edges = pattern.edges()
  rules.pane_count() == pattern.pane_count() and every a, neighbors in rules.neighbors {
    every b in 0..rules.pane_count() {
      neighbors.has(b) == (a != b and (edges.has((a, b)) or edges.has((b, a))))
    }
  }
}

// Sets a few puzzles on the window's pattern, and keeps the best.
pub fn Design.new(id: WindowId) -> Design {
  pattern = id.pattern()
  overlaps = overlaps_of(pattern)
  bare = Rules(pattern.pane_count(), pattern.edges())
  pairs = overlaps.filter(piece => piece.is_readable()).map(piece => (piece.front, piece.back))
  var rng = id.puzzle_rng(), drafts = List<Design>()
  for _ in 0..most_tries {
    if drafts.size == drafts_to_compare { break }
    puzzle = setter.set_puzzle(bare, pairs, id.foresight(), edit rng) else continue
    if lay_out(pattern, overlaps, puzzle) is some(draft) { drafts.push(draft) }
  }

  drafts.min_by(draft => dullness(draft.puzzle, id))
    else panic("every window in the catalog has a draft")
}

// A good puzzle has few clues, fewer that are one glass twice, and uses the foresight it's allowed.
fn dullness(puzzle: Puzzle, id: WindowId) -> Int {
  clues = puzzle.rules.clues
  is_easier = id.foresight() > 0 and Puzzle.of(puzzle.rules, id.foresight() - 1) is not none
  clues.size + clues.count(clue => clue.blend.is_plain()) + (if is_easier { 2 } else { 0 })
}

// Returns none if a clue can't be read, or if the badges leave some pane no room for its symbol.
fn lay_out(pattern: Pattern, overlaps: [Overlap], puzzle: Puzzle) -> Design? {
  proved require is_played_on(puzzle.rules, pattern)
  proved require every piece in overlaps { piece.joins_the_sheets(pattern) }

  var patches = List<Overlap>()
  for clue in puzzle.rules.clues { patches.push(try patch_for(clue, overlaps)) }

  var labels = List<Point>()
  for pane in 0..pattern.pane_count() { labels.push(try label_for(pane, pattern, patches)) }
  Design { pattern, overlaps, puzzle, patches, labels }
}

fn patch_for(clue: Clue, overlaps: [Overlap]) -> Overlap? {
  overlaps.first_where(
    piece => piece.front == clue.front and piece.back == clue.back and piece.is_readable()
  )
}

// A label goes in the middle of its pane, unless a badge is in the way.
fn label_for(pane: Size, pattern: Pattern, patches: [Overlap]) -> Point? {
  outline = pattern.outline_of(pane)
  badges = patches.filter(patch => patch.has(pane)).map(patch => patch.badge())
  middle = outline.room_at(outline.centroid(), badges)
  room = if middle.radius >= label_radius + 6.0 { middle } else { outline.roomiest(badges) }
  if room.radius >= label_radius { room.center } else { none }
}
