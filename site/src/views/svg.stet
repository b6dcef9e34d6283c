// Shapes, as SVG's attributes want them.
import ../geometry/point { Point }
import ../geometry/polygon { Polygon }

// Every drawing of a window uses this box, so that they line up when they're stacked.
pub const window_box = "-300 -300 600 600"

pub fn points(line: [Point]) -> Text {
  line.map(point => "{point.x.to_fixed(1)},{point.y.to_fixed(1)}").join(" ")
}

pub fn path(shape: Polygon) -> Text { "M{points(shape.corners)}Z" }

pub fn moved_to(point: Point) -> Text { "translate({point.x.to_fixed(1)} {point.y.to_fixed(1)})" }
