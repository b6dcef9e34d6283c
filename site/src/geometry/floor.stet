// The floor in front of the window, seen in perspective, and where the sun falls on it.
import ./frame { sill }
import ./point { Point }
import ./polygon { Polygon }

// The y at which the wall meets the floor.
pub const skirting = 372.0

// How far above the floor the viewer's eye is.
const eye_height = 250.0

// Where a spot on the floor is drawn. `depth` is 0 at the wall, and things look twice as large
// at 1.
pub fn spot(across: F64, depth: F64) -> Point {
  scale = 1.0 / (1.0 - depth / 2.0)
  Point { x: across * scale, y: skirting + eye_height * (scale - 1.0) }
}

// The sun is high and a little to one side, so the top of the window lands farthest from the wall.
pub fn landing(point: Point) -> Point {
  depth = 0.1 + 0.86 * (sill - point.y) / (2.0 * sill)
  spot(point.x - 70.0 * depth, depth)
}

pub fn cast(shape: Polygon) -> Polygon { Polygon { corners: shape.corners.map(landing) } }

// A shaft of light from a circle on the window to the floor.
pub fn shaft(center: Point, radius: F64) -> Polygon {
  (left, right) = (center - Point { x: radius }, center + Point { x: radius })
  Polygon { corners: [left, right, landing(right), landing(left)] }
}

// The dark squares of a checkered floor.
pub fn dark_tiles() -> List<Polygon> {
  var tiles = List<Polygon>()
  for row in 0..9 {
    for column in -12..12 {
      if (row + column) % 2 != 0 { continue }
      (left, right) = (130.0 * F64(column), 130.0 * F64(column + 1))
      (far, near) = (0.17 * F64(row), 0.17 * F64(row + 1))
      tiles.push(Polygon {
        corners: [spot(left, far), spot(right, far), spot(right, near), spot(left, near)],
      })
    }
  }

  tiles
}

test "light lands on the floor, and higher glass throws it farther" {
  (low, high) = (landing(Point { y: sill }), landing(Point { y: -sill }))
  expect skirting < low.y < high.y
  expect landing(Point { x: -100.0 }).x < landing(Point { x: 100.0 }).x
}
