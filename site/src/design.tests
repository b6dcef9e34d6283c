// Every window in the catalog is checked here, in ways that share little with the code that made
// it.
import codec
import sha256
import ./geometry/frame { Frame }
import ./geometry/polygon { Polygon }
import ./geometry/sheet { Sheet }
import ./logic/glass { Glass }

// Whether a step across some side of one pane lands in the other.
fn share_an_edge(a: Polygon, b: Polygon) -> Bool {
  a.sides().any(((from, to)) => {
    outward = (from - to).turned() / from.distance_to(to)
    b.depth_of(from.toward(to, 0.5) + outward * 0.1) > 0.0
  })
}

fn check_neighbors(design: Design) {
  pattern = design.pattern
  for pane, neighbors in design.puzzle.rules.neighbors {
    drawn = pattern.panes_of(pattern.side_of(pane)).filter(other => {
      share_an_edge(pattern.outline_of(pane), pattern.outline_of(other))
    })

    expect neighbors == drawn
  }
}

fn check_badges(design: Design) {
  for i, clue in design.puzzle.rules.clues {
    center = design.patches[i].room.center
    expect design.pattern.side_of(clue.front) == :front
      and design.pattern.side_of(clue.back) == :back
    for pane in [clue.front, clue.back] {
      expect design.pattern.outline_of(pane).depth_of(center) > 25.9
      expect design.labels[pane].distance_to(center) >= 42.0
    }
  }

  for pane, label in design.labels {
    expect design.pattern.outline_of(pane).depth_of(label) >= 19.0
  }
}

// How much of one sheet's lead, by length, is a whole lead's width away from any on the other.
fn share_of_lead_apart(sheet: Sheet, other: Sheet) -> F64 {
  var apart = 0.0, total = 0.0
  for lead in sheet.leads {
    for i in 1..lead.line.size {
      (from, to) = (lead.line[i - 1], lead.line[i])
      for eighth in 0..8 {
        spot = from.toward(to, (F64(eighth) + 0.5) / 8.0)
        length = from.distance_to(to) / 8.0
        total += length
        if other.panes.all(pane => pane.depth_of(spot).abs() > 6.5) { apart += length }
      }
    }
  }

  apart / total
}

test "in every window, the two sheets have different lead patterns" {
  set_time_limit(5m)
  pattern = each(catalog.all()).pattern()
  expect share_of_lead_apart(pattern.front, pattern.back) > 1.0 / 3.0
  expect share_of_lead_apart(pattern.back, pattern.front) > 1.0 / 3.0
}

test "two sheets with the same pattern are turned down" {
  pattern = catalog.first.pattern()
  expect not overlap.suits_a_puzzle(Pattern { ..pattern, back: pattern.front })
}

// A badge always lists its glasses in one order. If the setter favored an order too, a player could
// learn to read the sheets off the badge.
test "the glass that a patch lists first is in the front about as often as in the back" {
  set_time_limit(5m)
  var in_front = 0, total = 0
  for id in catalog.windows_of(each(Frame.all)) {
    puzzle = Design(id).puzzle
    mixed = puzzle.rules.clues.filter(clue => not clue.blend.is_plain())
    in_front += mixed.count(clue => puzzle.solution[clue.front] == clue.blend.first)
    total += mixed.size
  }

  expect 40 * total <= 100 * in_front <= 60 * total
}

// Counts the solutions by trying every glass in every pane, the most hemmed-in pane first.
fn count_solutions(rules: Rules, edit placed: [Glass?]) -> Int {
  open = List.filled_by(placed.size, pane => Size(pane)).filter(pane => placed[pane] is none)
  pane = open.min_by(it => Glass.all.count(glass => fits(rules, placed, it, glass))) else return 1
  var count = 0
  for glass in Glass.all {
    if not fits(rules, placed, pane, glass) { continue }
    placed[pane] = glass
    count += count_solutions(rules, edit placed)
    placed[pane] = none
  }

  count
}

fn fits(rules: Rules, placed: [Glass?], pane: Size, glass: Glass) -> Bool {
  for clue in rules.clues {
    if pane != clue.front and pane != clue.back { continue }
    other = placed[clue.front + clue.back - pane]
    (a, b) = (clue.blend.first, clue.blend.second)
    if not ((glass == a and (other else b) == b) or (glass == b and (other else a) == a)) {
      return false
    }
  }

  rules.neighbors[pane].all(other => placed[other] != glass)
}

test "every window is drawn as its rules say, and has a few clues and one solution" {
  set_time_limit(5m)
  design = Design(each(catalog.all()))
  check_neighbors(design)
  check_badges(design)

  area = design.pattern.frame.outline().area()
  expect design.overlaps.sum(piece => piece.outline.area()).is_near(area, 0.1)

  var placed = design.puzzle.rules.blank()
  expect count_solutions(design.puzzle.rules, edit placed) == 1
  expect 2 * design.patches.size < design.pattern.pane_count()
}

// Each pane by its number, with its outline to a tenth of a unit, its neighbors and its right
// glass.
fn describe_panes(design: Design) -> Text {
  var text = ""
  for pane, neighbors in design.puzzle.rules.neighbors {
    corners = design.pattern.outline_of(pane).corners.map(it => "{tenths(it.x)},{tenths(it.y)}")
    text.add("{design.pattern.side_of(pane).name} {pane}: {corners.join(" ")}")
    text.add(", by {neighbors.map(other => "{other}").join(" ")}")
    text.add(", {design.puzzle.solution[pane].name}\n")
  }

  text
}

fn tenths(x: F64) -> Int { (10.0 * x).round().to_int_clamped() }

// People's saved work, and their links, name a window and trust it to stay as it was. If you mean
// to change the windows, change these digests, and have saves.stet start afresh: give the slot
// `saved` a new key, and stop carrying the old save over, since its work wouldn't fit either.
test "no window has changed" {
  set_time_limit(5m)
  var digest = 0, panes = ""
  for id in catalog.all() {
    design = Design(id)
    panes.add("{id.slug()}\n{describe_panes(design)}")
    for clue in design.puzzle.rules.clues {
      digest = (digest * 31 + clue.front * 400 + clue.back * 10 + Int(clue.blend)) % 1_000_000_007
    }
  }

  expect digest == 469_178_361
  expect codec.hex(sha256.sha256(panes)[..8]) == "8c82b3149cd94873"
}

// The widest number, such as "28?", fills a box of 32 by 14 above the middle of its label. That
// reaches past the label's circle, so a badge may graze a corner.
test "in every window, a badge and its tick leave room for a step's number" {
  set_time_limit(5m)
  design = Design(each(catalog.all()))
  for pane, label in design.labels {
    for patch in design.patches.filter(it => it.has(pane)) {
      center = patch.room.center - label
      for (spot, radius) in [(center, 23.0), (center + Point { x: 13.5, y: -13.5 }, 8.0)] {
        nearest = Point { x: spot.x.clamp(-16.0, 16.0), y: spot.y.clamp(-16.5, -2.5) }
        expect spot.distance_to(nearest) > radius - 0.5
      }
    }
  }
}
