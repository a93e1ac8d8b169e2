// Where the skater is at each moment, and how she holds herself.
import math { pi }
import ./edge { Edge }
import ./routine { Stride, stopping_distance }
import ./speed
import ./track { Track }
import ./vector { Vector }

const gravity = 9.81

// These are in meters. Her blade swivels over `swivel_reach` on each side of a turn's point.
const swivel_reach = 0.45
const rise_reach = 0.9
const push_reach = 1.8

// Meters sideways for each meter up. It's never zero, so she always leans.
pub type Slope = F64 where 0.04 <= it <= 0.6

pub data Pose {
  position: Vector,
  edge: Edge,
  facing: F64,   // The angle that her toe points at.
  lean: Vector,  // How far her body is from her blade, a meter above the ice.
  speed: F64,
  // Each of these runs from 0 to 1.
  push: F64,    // How much of her latest push is done.
  gather: F64,  // How far she has drawn in her free foot, for a turn or the next push.
  finish: F64,  // How far she is into her closing pose.
}

pub fn pose_at(track: Track, distance: F64) -> Pose {
  spec place = track.locate(distance)
  claim identical(result.position, place.0.leg.arc.point_at(place.1))
    and result.edge == place.0.edge
  claim points_toward(result.lean, result.position, place.0.leg.arc.center())
  claim aims_at(result.lean, result.position, place.0.leg.arc.center())
  claim is_steep_enough(result.lean)

  (stride, along) = track.locate(distance)
  curve = stride.leg.arc
  position = curve.point_at(along)
  meters_per_second = speed_in(stride, along)
  reversal = if stride.edge.travel == :forward { 0.0 } else { pi }
  last_push = track.pushes.last_where(at => at <= distance) else 0.0
  next_push = track.pushes.first_where(at => at > distance) else F64.infinity()
  Pose {
    position,
    edge: stride.edge,
    facing: curve.heading_at(along) + reversal + swivel_at(track, distance),
    lean: lean_toward(position, curve.center(), slope_at(track, distance, meters_per_second)),
    speed: meters_per_second,
    push: min((distance - last_push) / push_reach, 1.0),
    gather: max(turning_at(track, distance), 1.0 - eased((next_push - distance) / push_reach)),
    finish: finish_at(track, distance),
  }
}

// Along both the length and the width of the rink, `lean` doesn't point away from `center`.
spec fn points_toward(lean: Vector, position: Vector, center: Vector) -> Bool {
  not (lean.x > 0.0 and center.x <= position.x)
    and not (lean.x < 0.0 and center.x >= position.x)
    and not (lean.y > 0.0 and center.y <= position.y)
    and not (lean.y < 0.0 and center.y >= position.y)
}

// `lean` is no more than a millionth of a radian off the line from `position` to `center`.
spec fn aims_at(lean: Vector, position: Vector, center: Vector) -> Bool {
  (x, y) = (center.x - position.x, center.y - position.y)
  (lean.x * y - lean.y * x).abs() <= 1e-9 and lean.x * x + lean.y * y >= 0.001
}

// She leans by at least 2°, and by no more than 31°.
spec fn is_steep_enough(lean: Vector) -> Bool {
  0.0015 <= lean.x * lean.x + lean.y * lean.y <= 0.361
}

fn lean_toward(position: Vector, center: Vector, slope: Slope) -> Vector {
  claim points_toward(result, position, center) and aims_at(result, position, center)
  claim is_steep_enough(result)

  inward_unit(center - position) * slope
}

// `spoke` runs from her blade to the center of her arc.
fn inward_unit(spoke: Vector) -> Vector {
  claim spoke.x.abs() <= 201.0 and spoke.y.abs() <= 201.0
  claim result.x.abs() <= 1.001 and result.y.abs() <= 1.001
  claim (result.x * result.x + result.y * result.y - 1.0).abs() <= 1e-9
  claim (result.x * spoke.y - result.y * spoke.x).abs() <= 1e-10
  claim result.x * spoke.x + result.y * spoke.y >= 0.039
  claim points_toward(result, Vector {}, spoke)

  // That a spoke is as long as its arc's radius takes sines and cosines, which the prover can't
  // follow.
  radius = spoke.length()
  is_on_arc = spoke.x.abs() <= 201.0 and spoke.y.abs() <= 201.0 and radius >= 0.04
  if not is_on_arc { panic("she's off her arc") }
  spoke / radius
}

// The meters that the performance covers in a second. It lingers over each turn, which at her real
// speed would be over too quickly to see, and eases to a stop at the end.
pub fn pace_at(track: Track, distance: F64) -> F64 {
  (stride, along) = track.locate(distance)
  braking = max(0.72 * turning_at(track, distance), 0.85 * finish_at(track, distance))
  max(speed_in(stride, along) * (1.0 - braking), 0.5)
}

fn speed_in(stride: Stride, along: F64) -> F64 {
  share = along / max(stride.leg.arc.length, 1e-6)
  gain = F64(stride.departure() - stride.arrival) * share
  speed.meters_per_second(stride.arrival + gain.to_int_clamped())
}

// The lean that balances her speed on this curve. The curve is averaged over a meter, so that she
// doesn't jerk from one radius to the next.
fn slope_at(track: Track, distance: F64, meters_per_second: F64) -> Slope {
  var curvature = 0.0
  for step in -5..=5 {
    (nearby, _) = track.locate(distance + F64(step) / 10.0)
    curvature += 1.0 / nearby.leg.arc.radius / 11.0
  }

  balanced = min(meters_per_second.powi(2) * curvature / gravity, 0.6)
  to_rise = track.rises.map(at => (at - distance).abs()).min() else rise_reach
  Slope.of(balanced * eased(to_rise / rise_reach) * (1.0 - finish_at(track, distance))) else 0.04
}

// She does half of a turn's swivel on the way into its point, and half on the way out.
fn swivel_at(track: Track, distance: F64) -> F64 {
  track.pivots.sum(pivot => {
    done = eased(0.5 + (distance - pivot.at) / (2.0 * swivel_reach))
    pivot.swivel * (if distance < pivot.at { done } else { done - 1.0 })
  })
}

fn turning_at(track: Track, distance: F64) -> F64 {
  gap = track.pivots.map(pivot => (pivot.at - distance).abs()).min() else return 0.0
  1.0 - eased(gap / (3.0 * swivel_reach))
}

fn finish_at(track: Track, distance: F64) -> F64 {
  1.0 - eased((track.length - distance) / min(stopping_distance, track.length / 2.0))
}

// Rises smoothly from 0 to 1 as `share` does, and is level outside that range.
pub fn eased(share: F64) -> F64 {
  within = share.clamp(0.0, 1.0)
  within * within * (3.0 - 2.0 * within)
}
