import ./point { Point }

// A closed shape, whose corners go clockwise. A curve is drawn as many short sides.
pub data Polygon { corners: List<Point> }

pub data Circle { center: Point, radius: F64 }

// The side that starts at this corner.
pub fn Polygon.side(self, corner: Size) -> (Point, Point) {
  (@corners[corner], @corners[(corner + 1) % @corners.size])
}

pub fn Polygon.sides(self) -> List<(Point, Point)> {
  List.filled_by(@corners.size, corner => @side(corner))
}

pub fn Polygon.area(self) -> F64 { @sides().sum(((from, to)) => from.cross(to)) / 2.0 }

pub fn Polygon.centroid(self) -> Point {
  var total = Point {}
  for (from, to) in @sides() { total += (from + to) * from.cross(to) }
  total / (6.0 * @area())
}

// How far a point is from the nearest side. It's negative for a point outside.
pub fn Polygon.depth_of(self, point: Point) -> F64 {
  var nearest = F64.infinity(), is_inside = false
  for corner in 0..@corners.size {
    (from, to) = @side(corner)
    nearest = min(nearest, point.distance_to_segment(from, to))

    // A ray to the right of an inner point crosses an odd number of sides.
    if (from.y > point.y) != (to.y > point.y)
        and point.x < from.x + (to.x - from.x) * (point.y - from.y) / (to.y - from.y) {
      is_inside = not is_inside
    }
  }

  if is_inside { nearest } else { -nearest }
}

// Cuts along a line through `origin`, and keeps the part that `inward` points to.
pub fn Polygon.cut(self, origin: Point, inward: Point) -> Polygon {
  var corners = List<Point>()
  for corner in 0..@corners.size {
    (from, to) = @side(corner)
    (start, end) = ((from - origin).dot(inward), (to - origin).dot(inward))
    if start >= 0.0 { corners.push(from) }
    if (start >= 0.0) != (end >= 0.0) { corners.push(from.toward(to, start / (start - end))) }
  }

  Polygon { corners }
}

// The part of this shape that's inside a convex one.
pub fn Polygon.within(self, convex: Polygon) -> Polygon {
  var part = copy self
  for (from, to) in convex.sides() { part = part.cut(from, (to - from).turned()) }
  part
}

// A large circle that fits inside and stays clear of `obstacles`. It climbs from the best of a few
// starting points, so it may be a little short of the largest, but it's never too large. If there's
// no room at all, its radius is zero or less.
pub fn Polygon.roomiest(self, obstacles: [Circle] = []) -> Circle {
  middle = @centroid()
  var best = @room_at(middle, obstacles)
  for corner in @corners {
    candidate = @room_at(middle.toward(corner, 0.5), obstacles)
    if candidate.radius > best.radius { best = candidate }
  }

  for stride in [16.0, 8.0, 8.0, 4.0, 4.0, 2.0, 1.0] {
    start = best.center
    for direction in compass {
      candidate = @room_at(start + direction * stride, obstacles)
      if candidate.radius > best.radius { best = candidate }
    }
  }

  best
}

const compass: List<Point> = List.filled_by(8, i => point.polar((45.0 * F64(i)).to_radians(), 1.0))

// The largest circle around `center` that fits inside and stays clear of `obstacles`.
pub fn Polygon.room_at(self, center: Point, obstacles: [Circle]) -> Circle {
  var radius = @depth_of(center)
  for obstacle in obstacles {
    radius = min(radius, center.distance_to(obstacle.center) - obstacle.radius)
  }

  Circle { center, radius }
}
