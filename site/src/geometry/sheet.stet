// One sheet of a window: its panes, and the strips of lead between them.
import ./point { Point }
import ./polygon { Polygon }
import ./sites

// Whether two panes share an edge has to be plain to see, so no lead is shorter than this.
const shortest_lead = 30.0

// Every pane has room for a circle of this radius.
const least_room = 39.0

// Lengths below this are rounding errors.
const hair = 0.001

const curve_steps = 8

// Straight leads give convex panes. Petals are bowed away from a focus.
pub type Style = straight | petals(focus: Point)

// The edge that two panes share. Panes that only meet at a corner have none.
pub data Lead { panes: (Size, Size), line: List<Point> }

pub data Sheet { panes: List<Polygon>, leads: List<Lead> }

// Makes a pane around each site. Returns none if the pattern would be hard to read.
pub fn Sheet.cut(opening: Polygon, centers: [Point], style: Style) -> Sheet? {
  var sheet = Sheet { panes: [], leads: [] }
  for index in 0..centers.size {
    var corners = List<Point>()
    for (from, to) in sites.cell(opening, centers, index).sides() {
      if from.distance_to(to) < hair { continue }
      corners.push(from)
      neighbor = site_across(centers, index, from.toward(to, 0.5)) else continue
      if from.distance_to(to) < shortest_lead { return none }

      bend = style.bend(from, to)
      if bend.any(corner => opening.depth_of(corner) <= 0.0) { return none }
      corners.extend(bend)
      if index < neighbor {
        sheet.leads.push(Lead { panes: (index, neighbor), line: [from] + bend + [to] })
      }
    }

    pane = Polygon { corners }
    if pane.depth_of(pane.centroid()) < least_room { return none }
    sheet.panes.push(pane)
  }

  sheet
}

// The other site that's just as near to a point on a cell's side. A side on the frame has none.
fn site_across(centers: [Point], index: Size, point: Point) -> Size? {
  reach = point.distance_to(centers[index])
  for i, other in centers {
    if i != index and point.distance_to(other).is_near(reach, hair * hair) { return i }
  }

  none
}

// The points that a lead passes between its ends. They're the same from either end, so the panes on
// its two sides fit together.
fn Style.bend(self, from: Point, to: Point) -> List<Point> {
  :petals(focus) = self else return []
  across = (to - from).turned()
  outward = from.toward(to, 0.5) - focus

  // A lead that faces the focus bows the most, and one that points at it stays straight.
  facing = across.dot(outward) / (across.length() * max(outward.length(), 1.0))
  List.filled_by(curve_steps - 1, step => {
    part = F64(step + 1) / F64(curve_steps)
    from.toward(to, part) + across * (0.72 * facing * part * (1.0 - part))
  })
}
