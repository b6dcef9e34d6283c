// Sets a puzzle. It colors the panes, and then finds a few clues that lead to that coloring. Its
// choices need no proof, since it can only make a Puzzle by way of the solver.
import random { Rng }
import ./glass { Glass, mix }
import ./puzzle { Puzzle }
import ./rules { Clue, Move, Rules }
import ./solver { Foresight }

const colorings_to_compare = 40

// Takes its clues from `pairs`, each of which is a front pane and a back pane. No clue in the
// puzzle can be spared. Returns none if even all of the pairs wouldn't be enough.
pub fn set_puzzle(
  bare: Rules,
  pairs: [(Size, Size)],
  foresight: Foresight,
  edit rng: Rng,
) -> Puzzle? {
  claim if result is some(puzzle) { puzzle.rules.neighbors == bare.neighbors }

  glasses = tight_coloring(bare, edit rng)
  clues =
    pairs.map(((front, back)) => Clue { front, back, blend: mix(glasses[front], glasses[back]) })

  // A blend of one glass with itself gives both panes away, so those are the first to be dropped.
  var spares = copy clues
  rng.shuffle(edit spares)
  spares.sort_by(clue => not clue.blend.is_plain())

  // The clues that are kept stay in the order of `pairs`, so their letters run down the window.
  var puzzle = try Puzzle.of(bare.with_clues(clues), foresight)
  for spare in spares {
    fewer = puzzle.rules.clues.filter(clue => clue != spare)
    if Puzzle.of(bare.with_clues(fewer), foresight) is some(leaner) { puzzle = leaner }
  }

  puzzle
}

// A pane whose neighbors have all three other glasses needs no clue, so this picks a coloring that
// has many such panes.
fn tight_coloring(rules: Rules, edit rng: Rng) -> List<Glass> {
  var best = List<Glass>(), most = -1
  for _ in 0..colorings_to_compare {
    var placed = rules.blank()
    if not color_from(rules, 0, edit placed, edit rng) { panic("four colors suffice for any map") }
    glasses = placed.filter_map(glass => glass)
    hemmed_in = rules.neighbors.count(others => {
      Glass.all.count(glass => others.any(other => glasses[other] == glass)) == 3
    })

    if hemmed_in > most { (best, most) = (glasses, hemmed_in) }
  }

  best
}

// Colors this pane and those after it at random, and backs up when it's stuck.
fn color_from(rules: Rules, pane: Size, edit placed: [Glass?], edit rng: Rng) -> Bool {
  if pane == placed.size { return true }
  for glass in rng.sample(Glass.all, Glass.all.size) {
    if rules.obstacle(placed, Move { pane, glass }) is not none { continue }
    placed[pane] = glass
    if color_from(rules, pane + 1, edit placed, edit rng) { return true }
  }

  placed[pane] = none
  false
}
