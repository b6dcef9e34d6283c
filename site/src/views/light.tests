// These read shapes back from the page, and check that each is drawn where it belongs.
import test_tabs { css, open_tab }
import ../playing { color, pane, solve }
import ./shapes { points_in, shape }

with test_tabs

test "each patch lies in both of its panes" {
  tab = open_tab("/")
  for i, (front, back) in [(0, 8), (1, 8), (3, 9), (5, 13), (6, 14)] {
    for corner in shape(tab, css(".patch:nth-child({i + 2})")).corners {
      expect shape(tab, pane(front)).depth_of(corner) > -0.2
      expect shape(tab, pane(back)).depth_of(corner) > -0.2
    }
  }
}

test "each symbol is drawn inside its own pane" {
  tab = open_tab("/")
  for number in 0..15 {
    label = points_in(tab, css(".label[data-pane='{number}']"), "transform")[0]
    expect shape(tab, pane(number)).depth_of(label) > 17.0
  }
}

test "the edge that lights up is the one between the two panes" {
  tab = open_tab("/")
  (one, other) = each((3, 7), (9, 12))
  color(tab, one, "Gold")
  color(tab, other, "Gold")
  line = points_in(tab, css(".clash"), "points")
  expect line.size >= 2
  for point in line {
    expect shape(tab, pane(one)).depth_of(point).abs() < 0.2
    expect shape(tab, pane(other)).depth_of(point).abs() < 0.2
  }
}

test "the light lands on the floor, with the top of the window nearest" {
  tab = open_tab("/")
  solve(tab)
  floor_begins = points_in(tab, css(".tiles"), "d")[0].y
  top_left = shape(tab, css(".sunlight path:first-child"))
  bottom = shape(tab, css(".sunlight path:last-child"))
  expect bottom.corners.all(corner => corner.y > floor_begins)
  expect top_left.corners.all(corner => corner.x < 0.0 and corner.y > bottom.centroid().y)
}
