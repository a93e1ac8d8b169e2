import math { pi, tau }

// A place or a direction on the ice, in meters. Seen from above, x runs right and y runs up, so
// angles grow counterclockwise.
pub data Vector { x: F64 = 0.0, y: F64 = 0.0 }
pub Vector is vector

pub fn Vector.toward(angle: F64) -> Vector { Vector { x: angle.cos(), y: angle.sin() } }

pub fn Vector.dot(self, other: Vector) -> F64 { @x * other.x + @y * other.y }
pub fn Vector.length(self) -> F64 { @dot(self).sqrt() }
pub fn Vector.distance(self, other: Vector) -> F64 { (other - self).length() }
pub fn Vector.angle(self) -> F64 { @y.atan2(@x) }
pub fn Vector.turned_left(self) -> Vector { Vector { x: -@y, y: @x } }
pub fn Vector.mix(self, other: Vector, share: F64) -> Vector { self + (other - self) * share }

// The shorter way round from one heading to another, which is positive to the left.
pub fn turn_between(from: F64, to: F64) -> F64 { (to - from + pi).floor_mod(tau) - pi }
