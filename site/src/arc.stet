import ./edge { Side }
import ./vector { Vector, turn_between }

// A skater is always on an edge, so a straight line becomes an arc of this radius, in meters.
pub const widest_radius = 200.0

// On a tighter arc than this, even a short glide would be a spin on the spot.
const tightest_radius = 0.05

pub type Radius = F64 where tightest_radius <= it <= widest_radius

// Part of a circle. It leaves `start` at the angle `heading`, and is `length` meters long.
pub data Arc { start: Vector, heading: F64, bend: Side, radius: Radius, length: F64 }

// The arc that leaves `start` along `heading` and ends at `target`, or beside it if that would take
// a straight line or too tight a curl.
pub fn Arc.through(start: Vector, heading: F64, target: Vector) -> Arc {
  chord = start.distance(target)
  half_sweep = turn_between(heading, (target - start).angle())
  bend = if half_sweep >= 0.0 { Side.left } else { Side.right }
  if Radius.of(chord / (2.0 * half_sweep.abs().sin())) is some(radius) {
    Arc { start, heading, bend, radius, length: 2.0 * half_sweep.abs() * radius }
  } else {
    Arc { start, heading, bend, radius: widest_radius, length: chord }
  }
}

pub fn Arc.sweep(self) -> F64 { @length / @radius }
pub fn Arc.heading_at(self, along: F64) -> F64 { @heading + @bend.sign * along / @radius }
pub fn Arc.end_heading(self) -> F64 { @heading_at(@length) }

// The unit vector toward the center, from the place that's `along` meters into the arc.
pub fn Arc.inward_at(self, along: F64) -> Vector {
  Vector.toward(@heading_at(along)).turned_left() * @bend.sign
}

pub fn Arc.center(self) -> Vector { @start + @inward_at(0.0) * @radius }
pub fn Arc.point_at(self, along: F64) -> Vector { @center() - @inward_at(along) * @radius }
pub fn Arc.end(self) -> Vector { @point_at(@length) }

// The `length` meters of this arc that begin `along` meters into it.
pub fn Arc.part(self, along: F64, length: F64) -> Arc {
  Arc { ..self, start: @point_at(along), heading: @heading_at(along), length }
}
