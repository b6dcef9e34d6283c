// Works out a coloring as a person would, by ruling glasses out and never guessing.
import ./glass { Glass }
import ./rules { Coloring, Move, Obstacle, Rules, blocks, completes, fits, solves }

// How many panes ahead the solver may look. At 0 it sees only what blocks a move outright. At 1 it
// also sees that a move leaves a linked pane with no glass, and each level beyond that lets it
// follow one more forced move on the way there.
pub type Foresight = Int where 0 <= it <= 4

// Why a move is wrong. A dead end is a run of forced moves, after which no glass fits in `stuck`.
pub type Reason = blocked(Obstacle) | dead_end(forced: List<Move>, stuck: Size)

// Whether a player who checks this reason against the window will find that it's true.
pub spec fn is_true(reason: Reason, rules: Rules, placed: [Glass?], move: Move) -> Bool {
  require placed.size == rules.pane_count() and move.pane < placed.size

  match reason {
    :blocked(obstacle) => blocks(obstacle, rules, placed, move)
    :dead_end(forced, stuck) => leads_nowhere(rules, with_move(placed, move), forced, stuck)
  }
}

// Taken in order, each forced move is the one glass that fits in an empty pane. After the last of
// them, `stuck` is still empty, and no glass fits in it.
spec fn leads_nowhere(rules: Rules, placed: [Glass?], forced: [Move], stuck: Size) -> Bool {
  require placed.size == rules.pane_count()

  next = forced.first()
    else return is_open(placed, stuck)
      and every glass: Glass { not fits(rules, placed, Move { pane: stuck, glass }) }

  is_open(placed, next.pane)
    and every glass: Glass {
      fits(rules, placed, Move { pane: next.pane, glass }) == (glass == next.glass)
    }
    and leads_nowhere(rules, with_move(placed, next), forced[1..], stuck)
}

spec fn is_open(placed: [Glass?], pane: Size) -> Bool {
  pane < placed.size and placed[pane] is none
}

spec fn with_move(placed: [Glass?], move: Move) -> [Glass?] {
  require move.pane < placed.size

  placed[..move.pane] + [some(move.glass)] + placed[move.pane + 1..]
}

// The glasses that nothing blocks outright.
pub fn options(rules: Rules, placed: [Glass?], pane: Size) -> List<Glass> {
  require placed.size == rules.pane_count() and pane < placed.size
  claim every glass: Glass {
    result.has(glass) == fits(rules, placed, Move { pane, glass })
  }

  claim every glasses: List<Glass> {
    if completes(rules, placed, glasses) { result.has(glasses[pane]) }
  }

  Glass.all.filter(glass => rules.obstacle(placed, Move { pane, glass }) is none)
}

// Gives a reason only if no solution has this move.
pub fn reason_against(rules: Rules, placed: [Glass?], move: Move, foresight: Foresight) -> Reason? {
  require placed.size == rules.pane_count() and move.pane < placed.size
  claim if result is some(reason) { is_true(reason, rules, placed, move) }
  claim every glasses: List<Glass> {
    if result is not none and completes(rules, placed, glasses) { glasses[move.pane] != move.glass }
  }

  if rules.obstacle(placed, move) is some(obstacle) { return :blocked(obstacle) }
  if foresight == 0 { return none }

  var supposed: Coloring = copy placed
  supposed[move.pane] = move.glass
  for pane in rules.linked_to(move.pane) {
    if supposed[pane] is not none { continue }
    left = options(rules, supposed, pane)
    if left.is_empty() { return :dead_end([], pane) }
    if left.size > 1 { continue }

    next = Move { pane, glass: left[0] }
    if reason_against(rules, supposed, next, foresight - 1) is some(:dead_end(forced, stuck)) {
      return :dead_end([next] + forced, stuck)
    }
  }

  none
}

// The glass that a pane has to have, if all of the others can be ruled out.
fn forced_glass(rules: Rules, placed: [Glass?], pane: Size, foresight: Foresight) -> Glass? {
  require placed.size == rules.pane_count() and pane < placed.size
  claim every glass: Glass {
    if result is not none and result != glass {
      reason_against(rules, placed, Move { pane, glass }, foresight) is not none
    }
  }

  claim every glasses: List<Glass> {
    if result is not none and completes(rules, placed, glasses) { result == glasses[pane] }
  }

  var found: Glass? = none
  for glass in Glass.all {
    if reason_against(rules, placed, Move { pane, glass }, foresight) is not none { continue }
    if found is not none { return none }
    found = glass
  }

  found
}

pub spec fn has_reason_against(
  rules: Rules,
  placed: [Glass?],
  move: Move,
  foresight: Foresight,
) -> Bool {
  require placed.size == rules.pane_count() and move.pane < placed.size

  any ahead in 0..=foresight { reason_against(rules, placed, move, ahead) is not none }
}

// Finds a forced move, and prefers one that takes less looking ahead.
pub fn next_move(rules: Rules, placed: [Glass?], foresight: Foresight) -> Move? {
  require placed.size == rules.pane_count()
  claim if result is some(move) { move.pane < placed.size and placed[move.pane] is none }
  claim if result is some(move) {
    every glass: Glass {
      glass == move.glass
        or has_reason_against(rules, placed, Move { pane: move.pane, glass }, foresight)
    }
  }

  claim every glasses: List<Glass> {
    if result is some(move) and completes(rules, placed, glasses) {
      glasses[move.pane] == move.glass
    }
  }

  for ahead in 0..=foresight {
    for pane, held in placed {
      if held is none and forced_glass(rules, placed, pane, ahead) is some(glass) {
        return Move { pane, glass }
      }
    }
  }

  none
}

// Makes forced moves until there are none. Every solution agrees with what's been placed by then.
pub fn deduce(rules: Rules, foresight: Foresight) -> Coloring {
  claim result.size == rules.pane_count()
  claim every glasses: List<Glass> {
    if solves(rules, glasses) { completes(rules, result, glasses) }
  }

  var placed = rules.blank()
  while next_move(rules, placed, foresight) is some(move) { placed[move.pane] = move.glass }
  placed
}
