// The page makes its windows in JavaScript, and the other tests make theirs natively. These check
// that every window on the page is the one that those tests looked at, and is drawn in full.
import test_tabs { BrowserTab, css, open_tab }
import ../catalog
import ../design { Design }
import ../geometry/point { Point }
import ../geometry/polygon { Polygon }
import ../playing { pane }
import ./shapes { points_in, shape, shapes_in }

with test_tabs

// The page rounds to a tenth of a unit.
fn is_at(drawn: Point, meant: Point) -> Bool { drawn.distance_to(meant) < 0.1 }

fn is_same(drawn: Polygon, meant: Polygon) -> Bool {
  drawn.corners.all(corner => meant.depth_of(corner).abs() < 0.1)
    and meant.corners.all(corner => drawn.depth_of(corner).abs() < 0.1)
}

fn check_panes(tab: BrowserTab, design: Design, side: Side) {
  panes = design.pattern.panes_of(side)
  expect tab.count(css(".{side.name} .pane")) == panes.size
  for number in panes {
    expect is_same(
      shape(tab, css(".{side.name} #pane-{number}")),
      design.pattern.outline_of(number),
    )
    label = css(".{side.name} .label[data-pane='{number}']")
    expect is_at(points_in(tab, label, "transform")[0], design.labels[number])
    expect tab.attribute(pane(number), "aria-description")
      == words.surroundings(design.pattern, design.puzzle.rules, number)
  }
}

// Every edge that the rules count has lead along it, and no lead runs across a pane.
fn check_lead(tab: BrowserTab, design: Design, side: Side) {
  drawn = shapes_in(tab, css(".{side.name} .lead"))
  panes = design.pattern.panes_of(side)
  for number in panes {
    for other in design.puzzle.rules.neighbors[number] {
      edge = design.pattern.lead_between(number, other) else panic("neighbors share a lead")
      for spot in edge + [edge[0].toward(edge[1], 0.5)] {
        expect drawn.any(lead => lead.depth_of(spot).abs() < 0.1)
      }
    }
  }

  for (from, to) in drawn.flat_map(lead => lead.sides()) {
    expect panes.all(it => design.pattern.outline_of(it).depth_of(from.toward(to, 0.5)) < 0.1)
  }
}

fn check_badges(tab: BrowserTab, design: Design, side: Side) {
  expect tab.count(css(".{side.name} .clue")) == design.patches.size
  for i, clue in design.puzzle.rules.clues {
    badge = ".{side.name} .clue:nth-child({i + 1})"
    expect is_at(points_in(tab, css(badge), "transform")[0], design.patches[i].room.center)
    for (place, glass) in [("first", clue.blend.first), ("last", clue.blend.second)] {
      expect tab.attribute(css("{badge} > .mark:{place}-of-type"), "data-symbol")
        == glass.symbol.name
    }
  }
}

test "the page draws every window's panes, lead and patches where its rules have them" {
  set_time_limit(10m)
  id = each(catalog.all())
  (design, tab) = (Design(id), open_tab("/?window={id.slug()}"))
  for side in Side.all {
    check_panes(tab, design, side)
    check_lead(tab, design, side)
    check_badges(tab, design, side)
  }

  for i, clue in design.puzzle.rules.clues {
    patch = css(".patch:nth-child({i + 2})")
    expect is_same(shape(tab, patch), design.patches[i].outline)
    expect tab.attribute(patch, "fill") == clue.blend.color
  }
}
