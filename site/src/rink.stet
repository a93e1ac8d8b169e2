// The rink is a rectangle with round corners, and its center is at the origin.
import ./vector { Vector }

pub const half_length = 15.0
pub const half_width = 9.5
pub const corner_radius = 5.0

// The skater keeps this many meters from the boards.
const clearance = 0.9

// The nearest place to `point` where there's room to skate.
pub fn keep_inside(point: Vector) -> Vector {
  (reach_x, reach_y) = (half_length - corner_radius, half_width - corner_radius)
  core = Vector { x: point.x.clamp(-reach_x, reach_x), y: point.y.clamp(-reach_y, reach_y) }
  room = corner_radius - clearance
  gap = core.distance(point)
  if gap <= room { point } else { core.mix(point, room / gap) }
}

expect keep_inside(Vector { x: 3.0, y: -8.0 }) == Vector { x: 3.0, y: -8.0 }
expect keep_inside(Vector { x: 99.0 }).distance(Vector { x: 14.1 }) < 1e-9
expect keep_inside(Vector { x: 14.0, y: 7.5 }).distance(Vector { x: 13.28, y: 6.96 }) < 1e-9
