fn shape(corners: [(F64, F64)]) -> Polygon {
  Polygon { corners: corners.map(((x, y)) => Point { x, y }) }
}

fn box(left: F64, top: F64, right: F64, bottom: F64) -> Polygon {
  shape([(left, top), (right, top), (right, bottom), (left, bottom)])
}

// A square of 100, less its lower right quarter.
fn ell() -> Polygon {
  shape([(0.0, 0.0), (100.0, 0.0), (100.0, 50.0), (50.0, 50.0), (50.0, 100.0), (0.0, 100.0)])
}

test "area and centroid" {
  expect ell().area() == 7500.0
  expect box(10.0, 20.0, 50.0, 40.0).centroid() == Point { x: 30.0, y: 30.0 }
}

test "depth is positive inside, and negative outside and in a notch" {
  expect ell().depth_of(Point { x: 20.0, y: 70.0 }) == 20.0
  expect ell().depth_of(Point { x: 60.0, y: 80.0 }) == -10.0
  expect ell().depth_of(Point { x: -3.0, y: -4.0 }) == -5.0
}

test "the overlap of two shapes" {
  expect ell().within(box(40.0, 40.0, 70.0, 70.0)).area().is_near(500.0, 0.001)
  expect ell().within(box(200.0, 0.0, 300.0, 100.0)).area() == 0.0
}

test "a long sliver has area, but no room" {
  sliver = box(0.0, 0.0, 500.0, 10.0)
  expect sliver.area() == 5000.0 and sliver.roomiest().radius == 5.0
}

test "the roomiest circle keeps clear of an obstacle" {
  obstacle = Circle { center: Point { x: 60.0, y: 40.0 }, radius: 30.0 }
  room = box(0.0, 0.0, 200.0, 80.0).roomiest([obstacle])
  expect room.radius > 39.0 and room.center.x > 129.0
}
