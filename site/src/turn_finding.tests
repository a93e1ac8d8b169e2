// Which of a line's corners become turns, and where.
import math { tau }
import random
import ./arc { Arc }
import ./edge { Side }
import ./figure_helpers { skated, turns }
import ./motion
import ./shapes { points_on, to_pixels }
import ./vector { Vector }

// The line has six corners, each of which is plainly sharp or plainly gentle.
fn expect_turns_at_sharp_corners(seed: u16) {
  var rng = random.new(seed), heading = tau * rng.float()
  var corners: List<Vector> = [Vector {}], sharp = List<Vector>()
  for i in 0..7 {
    corner = corners[i] + Vector.toward(heading) * (0.8 + 0.3 * rng.float())
    corners.push(corner)
    degrees = if rng.chance(0.6) { 80.0 + 100.0 * rng.float() } else { 55.0 * rng.float() }
    if degrees >= 80.0 and i < 6 { sharp.push(corner) }
    heading += (if rng.chance(0.5) { degrees } else { -degrees }).to_radians()
  }

  track = skated(corners).track
  expect track.pivots.size == sharp.size
  for i, pivot in track.pivots {
    (before, after) = (motion.pose_at(track, pivot.at - 1e-6), motion.pose_at(track, pivot.at))
    expect before.edge.travel != after.edge.travel and after.position.distance(sharp[i]) < 0.3
  }
}

test "she turns at each sharp corner that's drawn, in order, and at no gentle one" (seed: u16) {
  set_time_limit(120s)
  expect_turns_at_sharp_corners(seed)
}

test "she doesn't turn at a gentle corner between two that swing the other way" {
  expect_turns_at_sharp_corners(31426)
}

// A point every `step` meters along the sides between these corners.
fn drawn_slowly(corners: [Vector], step: F64) -> List<Vector> {
  var points: List<Vector> = [corners[0]]
  for i in 1..corners.size {
    steps = (corners[i - 1].distance(corners[i]) / step).round().to_int_clamped(1)
    for j in 1..=steps {
      points.push(corners[i - 1].mix(corners[i], F64(j) / F64(steps)))
    }
  }

  points
}

// The rink is 1,020 pixels wide in a window of 1,400 by 850.
test "a line that doubles back for 0.6 m or more gets both turns, at any angle" {
  (back, way) = (each(0.6, 0.7, 0.8), Vector.toward(F64(5 * each(0..72)).to_radians()))
  points = drawn_slowly([-2.0, 0.0, -back, 1.5].map(meters => way * meters), 0.04)
  for line in [points, to_pixels(points, 1_020.0)] {
    shown = skated(line)
    last = shown.marks[shown.marks.size - 1].move
    expect turns(shown).size == 2 and last.action == :glide and last.edge.travel == :forward
  }
}

// Five sharp points in a row, each 0.6 to 1 m from the last. Half of them go straight back.
fn expect_turns_at_close_points(seed: u16) {
  var rng = random.new(seed), heading = tau * rng.float()
  var corners: List<Vector> = [Vector.toward(heading) * -1.5, Vector { x: rng.float() * 0.1 }]
  for _ in 0..5 {
    degrees = if rng.chance(0.5) { 180.0 } else { 135.0 + 90.0 * rng.float() }
    heading += degrees.to_radians()
    length = if rng.chance(0.5) { 0.6 } else { 0.6 + 0.4 * rng.float() }
    corners.push(corners[corners.size - 1] + Vector.toward(heading) * length)
  }

  points = drawn_slowly(corners, 0.01 + 0.09 * rng.float())
  track = skated(
    if rng.chance(0.5) { points } else { to_pixels(points, 700.0 + F64(rng.below(800))) }
  ).track
  expect track.pivots.size == 5

  // The stroke may stop 8 cm short of a tip, and its point may be found two steps before that.
  for i, pivot in track.pivots {
    expect motion.pose_at(track, pivot.at).position.distance(corners[i + 1]) < 0.35
  }
}

test "she turns once at each of several close points, however slowly they're drawn" (seed: u16) {
  set_time_limit(120s)
  expect_turns_at_close_points(seed)
}

test "she turns once at each close point, even one that's found as far from its tip as it can be" {
  expect_turns_at_close_points(each(26, 291, 25547))
}

// The line swings by `degrees` at its very tip, between two arcs of any bend and size.
fn curved_corner(seed: u16, degrees: F64) -> List<Vector> {
  var rng = random.new(seed)
  arrival = tau * rng.float()
  swing = (if rng.chance(0.5) { degrees } else { -degrees }).to_radians()
  sides = [arrival + tau / 2.0, arrival + swing].map(heading => {
    bend = if rng.chance(0.5) { Side.left } else { Side.right }
    radius = arc.Radius(1.0 / (0.01 + 0.99 * rng.float()))
    points_on(Arc { start: Vector {}, heading, bend, radius, length: 3.0 + rng.float() })
  })

  sides[0].reversed() + sides[1]
}

fn expect_turn_if_sharp(seed: u16, degrees: F64) {
  track = skated(curved_corner(seed, degrees)).track
  expect track.pivots.size == (if degrees >= 90.0 { 1 } else { 0 })
  expect track.pivots.all(pivot => motion.pose_at(track, pivot.at).position.length() < 0.3)
}

test "a right angle or more is a turn, and a slight kink isn't, however its sides curve" (
  seed: u16,
) {
  set_time_limit(120s)
  expect_turn_if_sharp(seed, each(40.0, 90.0, 105.0, 150.0))
}

test "a right angle is a turn even if its tip lies halfway between two of the line's points" {
  expect_turn_if_sharp(each(17010, 42020, 55087, 58349, 65370), 90.0)
}
