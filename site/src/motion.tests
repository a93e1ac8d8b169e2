import ./course
import ./routine { Routine }
import ./shapes { circle, humps, jerks, scribble }
import ./speed { Ice }

fn track_along(line: [Vector]) -> Track { Track(Routine(course.legs_along(line), :worn)) }

test "round a circle she leans at its center, as steeply as her speed calls for" {
  pose = pose_at(track_along(circle(6.0)), each(5.0, 12.0, 30.0))
  expect vector.turn_between(pose.lean.angle(), (pose.position * -1.0).angle()).abs() < 0.03
  expect pose.lean.length().is_near(pose.speed * pose.speed / (9.81 * 6.0), 0.01)
}

test "she faces along the first hump, and back along the second" {
  course_track = track_along(humps())
  expect pose_at(course_track, 4.7).facing.cos() > 0.99
  expect pose_at(course_track, 14.1).facing.cos() < -0.99
}

test "she always leans straight at her arc's center, and reverses once for each sharp point" (
  seed: u16,
) {
  set_time_limit(120s)
  scribbled = track_along(scribble(seed).points)
  var before = pose_at(scribbled, 0.0), distance = 0.0, reversals = 0
  while distance < scribbled.length + 0.1 {
    pose = pose_at(scribbled, distance)
    inward = scribbled.locate(distance).0.leg.arc.center() - pose.position
    expect pose.lean.length() > 0.039
    expect vector.turn_between(pose.lean.angle(), inward.angle()).abs() < 1e-6
    expect pose.position.distance(before.position) < 0.101
    expect pace_at(scribbled, distance) >= 0.5
    if pose.edge.travel != before.edge.travel { reversals += 1 }
    before = pose
    distance += 0.1
  }

  expect reversals == scribbled.routine.strides.count(stride => stride.leg.corner is not none)
}

test "her blade swivels through a turn without a jump" (seed: u16) {
  scribbled = track_along(scribble(seed).points)
  corners = scribbled.routine.strides.count(stride => stride.leg.corner is not none)
  expect scribbled.pivots.size == corners
  for pivot in scribbled.pivots {
    (before, after) = (pose_at(scribbled, pivot.at - 1e-6), pose_at(scribbled, pivot.at))
    expect vector.turn_between(before.facing, after.facing).abs() < 0.01
  }
}

// The speed is worked out afresh from the line that she travels, in small steps.
fn expect_honest_speed(line: [Vector], ice: Ice) {
  skated = Track(Routine(course.legs_along(line), ice))
  var energy = 0.0
  for i, stride in skated.routine.strides {
    if stride.has_push { energy = 4.5 * 4.5 }
    curve = stride.leg.arc
    may_coast = skated.length - skated.starts[i] <= 2.5
      and skated.pushes.all(at => at < skated.starts[i])
      and skated.pivots.all(pivot => pivot.at < skated.starts[i])
    for step in 0..20 {
      along = curve.length * F64(step) / 20.0
      (from, to) = (curve.point_at(along), curve.point_at(along + curve.length / 20.0))
      swing = curve.inward_at(along).distance(curve.inward_at(along + curve.length / 20.0))
      energy -= ice.drag_per_meter / 1000.0 * from.distance(to) + 0.25 * swing
      shown = pose_at(skated, skated.starts[i] + along).speed
      expect i == 0 or (0.0 < shown <= 4.5 and (shown >= 2.0 or may_coast))
    }

    if stride.leg.corner is not none { energy -= 1.5 }
    leaving = pose_at(skated, skated.starts[i] + curve.length).speed
    if leaving >= 2.0 {
      expect leaving.is_near(energy.sqrt(), 0.02)
    } else {
      // A root magnifies rounding near zero, so this allows the energy that 0.02 m/s is at 2 m/s.
      expect may_coast and leaving > 0.0 and leaving.powi(2).is_near(energy, 0.08)
    }
  }
}

test "she's shown at the speed that her path leaves her, and below 2 m/s only in a closing coast" (
  seed: u16,
  ice: Ice,
) {
  set_time_limit(120s)
  expect_honest_speed(jerks(seed).points, ice)
}

test "she's shown at her true speed where a line on the pond ends in a tight flick" {
  set_time_limit(120s)
  expect_honest_speed(scribble(each(855, 3285, 6561, 12366)).points, :pond)
}

// The claims take the center from Arc.center, so this finds it from the places that she passes.
test "she leans into the curve that she's seen to skate" (seed: u16) {
  set_time_limit(120s)
  skated = track_along(jerks(seed).points)
  for i, stride in skated.routine.strides {
    quarter = stride.leg.arc.length / 4.0
    at = skated.starts[i]
    (before, pose) = (pose_at(skated, at + quarter), pose_at(skated, at + 2.0 * quarter))
    after = pose_at(skated, at + 3.0 * quarter)
    inward = before.position.mix(after.position, 0.5) - pose.position
    expect vector.turn_between(pose.lean.angle(), inward.angle()).abs() < 1e-3

    // Her lean is on the side of her own body that her edge calls for.
    to_left = (after.position - before.position).turned_left() * pose.edge.travel.sign
    expect pose.lean.dot(to_left) * pose.edge.lean().sign > 0.0
  }
}
