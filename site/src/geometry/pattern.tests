fn sample(frame: Frame, seed: Int) -> Pattern {
  var rng = random.new(seed)
  Pattern(frame, edit rng)
}

test "the panes of each sheet fill the frame, and none covers another" (frame: Frame, seed: u8) {
  pattern = sample(frame, seed)
  opening = frame.outline()
  for sheet in [pattern.front, pattern.back] {
    expect sheet.panes.sum(pane => pane.area()).is_near(opening.area(), 0.1)
    for i in 0..100 {
      spot = Point { x: 53.3 * F64(i % 10) - 241.7, y: 53.3 * F64(i / 10) - 239.1 }
      expected = if opening.depth_of(spot) > 0.0 { 1 } else { 0 }
      expect sheet.panes.count(pane => pane.depth_of(spot) > 0.0) == expected
    }
  }
}

fn square() -> Polygon {
  corners = [(-200.0, -200.0), (200.0, -200.0), (200.0, 200.0), (-200.0, 200.0)]
  Polygon { corners: corners.map(((x, y)) => Point { x, y }) }
}

// Four sites in a square, but for the last, which is moved right by `shift`.
fn quarters(shift: F64) -> Sheet? {
  centers = [(-100.0, -100.0), (100.0, -100.0), (-100.0, 100.0), (100.0 + shift, 100.0)]
  Sheet.cut(square(), centers.map(((x, y)) => Point { x, y }), :straight)
}

test "panes that only meet at a corner don't share an edge" {
  sheet = quarters(0.0) else panic("four quarters are easy to read")
  expect sheet.leads.map(lead => lead.panes).sorted() == [(0, 1), (0, 2), (1, 3), (2, 3)]
}

test "a sheet is refused if an edge is so short that it looks like a corner" {
  expect quarters(10.0) is none
  expect quarters(80.0)?.leads.size == 5
}
