// The smallest upright rectangle round some points.
import ./vector { Vector }

pub type Bounds { low: Vector, high: Vector }

pub fn Bounds.at(point: Vector) -> Bounds { Bounds { low: point, high: point } }

pub fn Bounds.around(points: [Vector]) -> Bounds {
  var bounds = Bounds.at(points[0])
  for point in points { bounds.include(point) }
  bounds
}

pub fn Bounds.include(edit self, point: Vector) {
  @low = Vector { x: min(@low.x, point.x), y: min(@low.y, point.y) }
  @high = Vector { x: max(@high.x, point.x), y: max(@high.y, point.y) }
}

pub fn Bounds.extent(self) -> Vector { @high - @low }
pub fn Bounds.center(self) -> Vector { @low.mix(@high, 0.5) }

test "bounds reach the furthest point on each side" {
  bounds = Bounds.around([Vector { x: 1.0, y: 5.0 }, Vector { x: -3.0, y: 6.0 }, Vector { y: 4.0 }])
  expect bounds.extent() == Vector { x: 4.0, y: 2.0 }
  expect bounds.center() == Vector { x: -1.0, y: 5.0 }
}
