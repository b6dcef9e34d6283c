// Every window in the catalog is checked here, in ways that share little with the code that made
// it.
import ./geometry/polygon { Polygon }
import ./logic/glass { Glass }

// Whether a step across some side of one pane lands in the other.
fn share_an_edge(a: Polygon, b: Polygon) -> Bool {
  a.sides().any(((from, to)) => {
    outward = (from - to).turned() / from.distance_to(to)
    b.depth_of(from.toward(to, 0.5) + outward * 0.1) > 0.0
  })
}

fn check_neighbors(design: Design) {
  pattern = design.pattern
  for pane, neighbors in design.puzzle.rules.neighbors {
    drawn = pattern.panes_of(pattern.side_of(pane)).filter(other => {
      share_an_edge(pattern.outline_of(pane), pattern.outline_of(other))
    })

    expect neighbors == drawn
  }
}

fn check_badges(design: Design) {
  for i, clue in design.puzzle.rules.clues {
    center = design.patches[i].room.center
    expect design.pattern.side_of(clue.front) == :front
      and design.pattern.side_of(clue.back) == :back
    for pane in [clue.front, clue.back] {
      expect design.pattern.outline_of(pane).depth_of(center) > 25.9
      expect design.labels[pane].distance_to(center) >= 42.0
    }
  }

  for pane, label in design.labels {
    expect design.pattern.outline_of(pane).depth_of(label) >= 19.0
  }
}

// Counts the solutions by trying every glass in every pane, the most hemmed-in pane first.
fn count_solutions(rules: Rules, edit placed: [Glass?]) -> Int {
  open = List.filled_by(placed.size, pane => Size(pane)).filter(pane => placed[pane] is none)
  pane = open.min_by(it => Glass.all.count(glass => fits(rules, placed, it, glass))) else return 1
  var count = 0
  for glass in Glass.all {
    if not fits(rules, placed, pane, glass) { continue }
    placed[pane] = glass
    count += count_solutions(rules, edit placed)
    placed[pane] = none
  }

  count
}

fn fits(rules: Rules, placed: [Glass?], pane: Size, glass: Glass) -> Bool {
  for clue in rules.clues {
    if pane != clue.front and pane != clue.back { continue }
    other = placed[clue.front + clue.back - pane]
    (a, b) = (clue.blend.first, clue.blend.second)
    if not ((glass == a and (other else b) == b) or (glass == b and (other else a) == a)) {
      return false
    }
  }

  rules.neighbors[pane].all(other => placed[other] != glass)
}

test "every window is drawn as its rules say, and has a few clues and one solution" {
  set_time_limit(5m)
  design = Design(each(catalog.all()))
  check_neighbors(design)
  check_badges(design)

  area = design.pattern.frame.outline().area()
  expect design.overlaps.sum(piece => piece.outline.area()).is_near(area, 0.1)

  var placed = design.puzzle.rules.blank()
  expect count_solutions(design.puzzle.rules, edit placed) == 1
  expect 2 * design.patches.size < design.pattern.pane_count()
}

// People's saved work, and their links, name a window and trust it to stay as it was. If you mean
// to change the windows, change the storage key in game.stet along with this number.
test "no window has changed" {
  set_time_limit(5m)
  var digest = 0
  for id in catalog.all() {
    for clue in Design(id).puzzle.rules.clues {
      digest = (digest * 31 + clue.front * 400 + clue.back * 10 + Int(clue.blend)) % 1_000_000_007
    }
  }

  expect digest == 469_178_361
}
