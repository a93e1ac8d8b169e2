// Whether a turn is a three turn, a bracket, a rocker or a counter.
import math { tau }
import random
import ./arc { Arc }
import ./edge { Side }
import ./figure_helpers { skated, titles, turns, written }
import ./shapes { humps, jerks, points_on, scribble, to_pixels }
import ./vector { Vector }

fn is_one_three_turn(line: [Vector]) -> Bool { turns(skated(line)) == ["Three turn to backward"] }

fn mirrored(line: [Vector]) -> List<Vector> { line.map(point => Vector { ..point, x: -point.x }) }

test "the points of an m are three turns" {
  pair: List<Text> = ["Three turn to backward", "Three turn to forward"]
  expect turns(written("Emma"))[..4] == pair + pair
  expect turns(written("Michelle"))[..2] == pair
}

test "a 3 of any size is a three turn, and so is its mirror image" {
  three = humps(radius: F64(each(4..=24)) / 4.0)
  expect is_one_three_turn(three) and is_one_three_turn(mirrored(three))
}

test "a 3 whose halves cross at its tip is a three turn" {
  three = humps()
  expect is_one_three_turn(three[..31] + three[30..].map(point => point - Vector { x: 0.05 }))
}

test "a 3 that's drawn to the whole pixel on a phone is a three turn" {
  set_time_limit(120s)
  (radius, nudge) = (F64(each(5..=24)) / 4.0, Vector { x: 0.037, y: -0.211 } * F64(each(0..6)))
  expect is_one_three_turn(to_pixels(humps(radius: radius).map(point => point + nudge), 358.0))
}

// An arc from `start` to `end` that bends clockwise.
fn clockwise(start: Vector, end: Vector, radius: F64) -> List<Vector> {
  heading = (end - start).angle() + (start.distance(end) / (2.0 * radius)).asin()
  points_on(Arc.through(start, heading, end))
}

test "a pointed arch is a bracket" {
  (left, top, right) = (Vector { x: -1.0 }, Vector { y: 3.0 }, Vector { x: 1.0 })
  expect titles(skated(clockwise(left, top, 5.0) + clockwise(top, right, 5.0))) == [
    "Push from the left foot",
    "Right forward outside",
    "Bracket to backward",
    "Right backward inside",
  ]
}

test "a right angle between two small humps is a three turn" {
  (left, point, right) = (Vector { x: -1.4 }, Vector {}, Vector { x: 1.4 })
  expect is_one_three_turn(clockwise(left, point, 1.0) + clockwise(point, right, 1.0))
}

fn rotated(line: [Vector], angle: F64) -> List<Vector> {
  line.map(point => Vector.toward(point.angle() + angle) * point.length())
}

// Three meters of arc from the center of the rink, whose first half meter lies along `direction`.
fn side(direction: F64, bend: Side, radius: F64) -> List<Vector> {
  heading = direction - bend.sign * 0.25 / radius
  points_on(Arc { start: Vector {}, heading, bend, radius: arc.Radius(radius), length: 3.0 })
}

test "a point is named by its bends, and by how the half meter on each side of it lies" (
  seed: u16,
) {
  set_time_limit(120s)
  (faces_inward, keeps_bend, is_plain, name) = each(
    (true, true, true, "Three turn"),
    (false, true, true, "Bracket"),
    (true, false, true, "Rocker"),
    (false, false, true, "Counter"),
    (true, true, false, "Three turn"),
    (false, true, false, "Three turn"),
    (true, false, false, "Rocker"),
    (false, false, false, "Rocker"),
  )

  var rng = random.new(seed)
  degrees_apart = if is_plain { 24.0 + 70.0 * rng.float() } else { 16.0 * rng.float() }
  (back, bend) = (tau * rng.float(), if rng.chance(0.5) { Side.left } else { Side.right })

  // A point faces into her circle if the line leaves it on the outer side of the way that it came.
  onward = back + degrees_apart.to_radians() * (if faces_inward { bend } else { bend.other() }).sign
  entry = side(back, bend.other(), 1.5 + 4.0 * rng.float()).reversed()
  exit = side(onward, if keeps_bend { bend } else { bend.other() }, 1.5 + 4.0 * rng.float())
  expect turns(skated(entry + exit)) == ["{name} to backward"]
}

fn expect_three_turn(seed: u16) {
  var rng = random.new(seed)
  upright = humps(radius: 1.0 + 3.0 * rng.float())
  angle = if rng.chance(0.5) { 0.0 } else { tau * rng.float() }
  nudge = Vector { x: rng.float(), y: rng.float() } * 0.2
  line = rotated(if rng.chance(0.5) { mirrored(upright) } else { upright }, angle)
  three = skated(to_pixels(line.map(point => point + nudge), 320.0 + F64(rng.below(600))))
  expect turns(three) == ["Three turn to backward"]
  turn = titles(three).find("Three turn to backward") else panic("there's no turn")
  (entry, exit) = (three.marks[turn - 1].move.edge, three.marks[turn + 1].move.edge)
  expect entry.foot == exit.foot and entry.rim != exit.rim
}

test "a 3 is a three turn between its own two edges, wherever and however it's drawn" (seed: u16) {
  set_time_limit(120s)
  expect_three_turn(seed)
}

test "a 3 is a three turn even if its sharp point is found a step or two off its tip" {
  expect_three_turn(each(6582, 28570, 42227, 62072))
}

// A turn is named by the bends on its two sides, so those have to hold near its point.
fn expect_steady_bends(line: [Vector]) {
  track = skated(line).track
  strides = track.routine.strides
  for i in 1..strides.size {
    (before, after) = (strides[i - 1].leg, strides[i].leg)
    if before.corner is not none or before.arc.bend == after.arc.bend { continue }
    expect track.pivots.all(pivot => (pivot.at - track.starts[i]).abs() >= 0.35)
  }
}

test "she changes her bend nowhere near a turn's point" (seed: u16) {
  set_time_limit(120s)
  expect_steady_bends(scribble(seed).points)
}

test "she holds her bend near a turn even where the line curls up just before the point" {
  expect_steady_bends(jerks(each(546, 6013, 11305, 40086, 55585)).points)
}
