import math { tau }
import ./shapes { line, scribble }

test "a zigzag breaks to the right and then to the left" {
  legs = legs_along(line([(0.0, 0.0), (2.0, 5.0), (4.0, 0.0), (6.0, 5.0)]))
  expect legs.filter_map(leg => leg.corner) == [:right, :left]
}

test "the legs join up, and kink only at the line's sharp points" (seed: u16) {
  points = scribble(seed).points
  legs = legs_along(points)
  expect legs.count(leg => leg.corner is not none) == runs.split(points).size - 1
  expect legs.all(leg => leg.arc.length <= 1.5)
  for i in 1..legs.size {
    (before, after) = (legs[i - 1].arc, legs[i].arc)
    expect before.end().distance(after.start) < 1e-6
    expect legs[i - 1].corner is not none or before.end_heading().is_near(after.heading, 1e-9)
  }
}

// Each of these once ended in a tenth of a meter on a radius of a millimeter or two.
test "she doesn't spin on the spot where a line ends in a flick" {
  legs = legs_along(scribble(each(855, 3285, 6561, 12366)).points)
  expect legs.all(leg => leg.arc.sweep() < tau)
}

test "each leg lies beside its own run, and each corner at that run's sharp point" (seed: u16) {
  set_time_limit(120s)
  points = scribble(seed).points
  drawn_runs = runs.split(points)
  for leg in legs_along(points) {
    run = drawn_runs[leg.run]
    expect run.any(point => point.distance(leg.arc.point_at(leg.arc.length / 2.0)) < 0.3)
    expect leg.corner is none or leg.arc.end().distance(run[run.size - 1]) < 0.3
  }
}
