// What a coloring has to satisfy. There's no geometry here. The panes of both sheets are numbered
// together, and all that's known of them is which share an edge and which make a clue.
import ./glass { Blend, Glass, mix }

// A pane of each sheet, and the blend that the two have to make.
pub data Clue { front: Size, back: Size, blend: Blend } where front != back

// One glass in one pane.
pub data Move { pane: Size, glass: Glass }

// The glass that's in each pane so far.
pub type Coloring = List<Glass?>

// What stands in the way of a move: a pane next door with the same glass, or the clue at an index.
pub type Obstacle = neighbor(pane: Size) | clue(index: Size)

pub type Rules { pub readonly neighbors: List<List<Size>>, pub readonly clues: List<Clue> }
  claim every pane, others in @neighbors {
    every other in others {
      other != pane and other < @neighbors.size and @neighbors[other].has(pane)
    }
  }
  claim every clue in @clues { clue.front < @neighbors.size and clue.back < @neighbors.size }

// The rules for panes that have no clues yet. Each of `edges` names two panes, in either order.
pub fn Rules.new(pane_count: Size, edges: [(Size, Size)]) -> Rules {
  claim result.pane_count() == pane_count and result.clues.is_empty()
  claim every a in 0..pane_count {
    every b in 0..pane_count { result.neighbors[a].has(b) == are_joined(edges, a, b) }
  }

  panes: List<Size> = List.filled_by(pane_count, pane => pane)
  Rules { neighbors: panes.map(a => panes.filter(b => are_joined(edges, a, b))), clues: [] }
}

fn are_joined(edges: [(Size, Size)], a: Size, b: Size) -> Bool {
  a != b and (edges.has((a, b)) or edges.has((b, a)))
}

pub fn Rules.with_clues(self, clues: [Clue]) -> Rules {
  require clues.all(clue => clue.front < @pane_count() and clue.back < @pane_count())
  claim result.neighbors == @neighbors and result.clues == clues

  Rules { neighbors: @neighbors, clues }
}

pub fn Rules.pane_count(self) -> Size { @neighbors.size }

pub fn Rules.blank(self) -> Coloring { List.filled(@pane_count(), none) }

// This is the game's definition. Every pane has a glass, no two that share an edge match, and the
// two panes of each clue make its blend.
pub spec fn solves(rules: Rules, glasses: [Glass]) -> Bool {
  glasses.size == rules.pane_count()
    and every pane, others in rules.neighbors {
      every other in others { glasses[pane] != glasses[other] }
    }
    and every clue in rules.clues { mix(glasses[clue.front], glasses[clue.back]) == clue.blend }
}

// Whether `glasses` is a solution that keeps all that's been placed.
pub spec fn completes(rules: Rules, placed: [Glass?], glasses: [Glass]) -> Bool {
  solves(rules, glasses)
    and placed.size == glasses.size
    and every pane in 0..placed.size { placed[pane] is none or placed[pane] == glasses[pane] }
}

pub fn Rules.is_solved_by(self, glasses: [Glass]) -> Bool {
  claim result == solves(self, glasses)

  if glasses.size != @pane_count() { return false }
  for pane, others in @neighbors {
    if others.any(other => glasses[other] == glasses[pane]) { return false }
  }

  @clues.all(clue => mix(glasses[clue.front], glasses[clue.back]) == clue.blend)
}

// Whether a move is in one of a clue's panes, and leaves no way to make its blend.
pub spec fn spoils(clue: Clue, placed: [Glass?], move: Move) -> Bool {
  (move.pane == clue.front and not can_make(clue.blend, move.glass, placed[clue.back]))
    or (move.pane == clue.back and not can_make(clue.blend, move.glass, placed[clue.front]))
}

spec fn can_make(blend: Blend, glass: Glass, across: Glass?) -> Bool {
  (glass == blend.first and (across is none or across == blend.second))
    or (glass == blend.second and (across is none or across == blend.first))
}

// Whether this obstacle really is in the way of this move.
pub spec fn blocks(obstacle: Obstacle, rules: Rules, placed: [Glass?], move: Move) -> Bool {
  match obstacle {
    :neighbor(other) => rules.neighbors[move.pane].has(other) and placed[other] == move.glass
    :clue(index) => index < rules.clues.size and spoils(rules.clues[index], placed, move)
  }
}

// Whether a player who looks no further than this pane's neighbors and clues could make the move.
pub spec fn fits(rules: Rules, placed: [Glass?], move: Move) -> Bool {
  every other in rules.neighbors[move.pane] { placed[other] != move.glass }
    and every clue in rules.clues { not spoils(clue, placed, move) }
}

// The pane on the other sheet, if `pane` is one of this clue's two.
pub fn Clue.partner(self, pane: Size) -> Size? {
  if pane == @front { @back } else if pane == @back { @front } else { none }
}

// Whether the blend could still be made after this move.
pub fn Clue.allows(self, placed: [Glass?], move: Move) -> Bool {
  partner = @partner(move.pane) else return true
  other = placed[partner] else return @blend.has(move.glass)
  mix(move.glass, other) == @blend
}

// Finds what forbids a move outright, without looking ahead.
pub fn Rules.obstacle(self, placed: [Glass?], move: Move) -> Obstacle? {
  require placed.size == @pane_count() and move.pane < placed.size
  claim (result is none) == fits(self, placed, move)
  claim if result is some(obstacle) { blocks(obstacle, self, placed, move) }
  claim every glasses: List<Glass> {
    if result is not none and completes(self, placed, glasses) { glasses[move.pane] != move.glass }
  }

  if @clues.find_where(clue => not clue.allows(placed, move)) is some(index) { return :clue(index) }
  :neighbor(try @neighbors[move.pane].first_where(other => placed[other] == move.glass))
}

// The panes that a glass in this one has a direct effect on.
pub fn Rules.linked_to(self, pane: Size) -> List<Size> {
  require pane < @pane_count()
  claim every other in result { other < @pane_count() }

  @clues.filter_map(clue => clue.partner(pane)) + @neighbors[pane]
}
