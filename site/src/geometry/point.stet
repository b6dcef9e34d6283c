// A place on the window, measured from its middle with y pointing down. The window is about 550
// units across.
pub data Point { x: F64 = 0.0, y: F64 = 0.0 }
pub Point is vector

// The point at this angle and distance from the middle. Angles go clockwise from the right.
pub fn polar(angle: F64, radius: F64) -> Point {
  Point { x: radius * angle.cos(), y: radius * angle.sin() }
}

pub fn Point.dot(self, other: Point) -> F64 { @x * other.x + @y * other.y }
pub fn Point.cross(self, other: Point) -> F64 { @x * other.y - @y * other.x }
pub fn Point.length(self) -> F64 { @dot(self).sqrt() }
pub fn Point.distance_to(self, other: Point) -> F64 { (self - other).length() }

// Its reflection in the window's upright axis.
pub fn Point.mirrored(self) -> Point { Point { x: -@x, y: @y } }

// A quarter turn clockwise.
pub fn Point.turned(self) -> Point { Point { x: -@y, y: @x } }

// The point that's `part` of the way to `other`.
pub fn Point.toward(self, other: Point, part: F64) -> Point { self + (other - self) * part }

pub fn Point.distance_to_segment(self, from: Point, to: Point) -> F64 {
  along = to - from
  length_squared = along.dot(along)
  if length_squared == 0.0 { return @distance_to(from) }
  @distance_to(from.toward(to, ((self - from).dot(along) / length_squared).clamp(0.0, 1.0)))
}
