// How a drawn point becomes a turn in the list.
import math { tau }
import random
import ./arc { Arc }
import ./edge { Side }
import ./figure { Figure, compose }
import ./figure_helpers { skated, titles, turns, written }
import ./motion
import ./shapes { humps, jerks, jumping, scribble, tight_zigzag, to_pixels }
import ./speed { Ice }
import ./track { Track }
import ./vector { Vector }

fn expect_exit_edges(shown: Figure) {
  for i, mark in shown.marks {
    if mark.move.action is not :turn(_) { continue }
    exit = shown.marks[i + 1].move
    expect exit.action == :glide and exit.edge.foot == mark.move.edge.foot
    expect exit.edge.travel != mark.move.edge.travel
  }
}

test "each of Emma's six turns is followed by an edge on its own foot" {
  emma = written("Emma")
  expect turns(emma).size == 6
  expect_exit_edges(emma)
}

test "a 3 that leaves her slow at its point is still skated out of on the same foot" {
  three = skated(humps(radius: 4.75))
  expect turns(three) == ["Three turn to backward"]
  expect_exit_edges(three)
  turn = titles(three).find("Three turn to backward") else panic("there's no turn")
  (entry, exit) = (three.marks[turn - 1], three.marks[turn + 1])
  expect entry.move.action == :glide and entry.move.edge.foot == exit.move.edge.foot
  expect entry.move.edge.rim != exit.move.edge.rim
  expect exit.cuts.filter(cut => cut.grain == :groove).sum(cut => cut.arc.length) >= 0.5
}

test "a small 3 takes no second push" {
  expect titles(skated(humps(radius: 2.0))) == [
    "Push from the left foot",
    "Right forward outside",
    "Three turn to backward",
    "Right backward inside",
  ]
}

test "she keeps her foot and her speed through each turn of a tight zigzag" {
  ice = each(Ice.fresh, Ice.worn, Ice.pond)
  zigzag = skated(tight_zigzag(), ice: ice)
  expect turns(zigzag).size == 39
  expect_exit_edges(zigzag)

  // She pays in full for every leg, so it's her pushes that keep her going.
  expect zigzag.track.routine.strides.all(stride => stride.drag == speed.drag_of(stride.leg, ice))
  var distance = zigzag.track.starts[1]
  while distance <= zigzag.track.length {
    expect motion.pose_at(zigzag.track, distance).speed >= 2.0
    distance += 0.05
  }
}

// She stays on her foot for half a meter past each point, or halfway to the next point or the end.
fn exits(track: Track) -> List<(F64, F64)> {
  List.filled_by(track.pivots.size, i => {
    (point, next) = (track.pivots[i].at, track.pivots.get(i + 1)?.at else track.length)
    (point, point + min(0.5, (next - point) / 2.0))
  })
}

fn expect_held_exits(shown: Figure) {
  expect_exit_edges(shown)
  track = shown.track
  for (from, to) in exits(track) {
    foot = motion.pose_at(track, from - 1e-9).edge.foot
    for step in 0..=20 {
      distance = from + (to - from - 1e-9) * F64(step) / 20.0
      expect motion.pose_at(track, distance).edge.foot == foot
    }
  }
}

// She may push at the start of any stride that isn't in an exit, and one starts as each exit ends.
fn expect_no_early_push(track: Track) {
  (strides, held) = (track.routine.strides, exits(track))
  expect held.all(((_, to)) => track.starts.any(start => to - 1e-9 <= start <= to + 0.1))
  for i, stride in strides {
    if not stride.has_push { continue }
    var energy = stride.arrival - stride.drag
    for j in i + 1..strides.size {
      if not held.any(((from, to)) => from <= track.starts[j] < to - 1e-9) { break }
      energy -= strides[j].drag
    }

    expect speed.meters_per_second(max(energy, 0)) < 2.0
  }
}

test "she holds her foot out of every turn of a scribble, and makes no push that could wait" (
  seed: u16,
  ice: Ice,
) {
  set_time_limit(120s)
  scribbled = skated(scribble(seed).points, ice: ice)
  expect_held_exits(scribbled)
  expect_no_early_push(scribbled.track)
}

test "so she does for a pointer that jumps about" (jumps: [(i8, i8); 12], ice: Ice) {
  set_time_limit(120s)
  scale = each(0.004, 0.02)
  drawn = jumping(jumps, scale)
  jumpy = compose(drawn, ice) else return
  expect_held_exits(jumpy)
  expect_no_early_push(jumpy.track)
}

// The line has six corners, each of which is plainly sharp or plainly gentle.
fn expect_turns_at_sharp_corners(seed: u16) {
  var rng = random.new(seed), heading = tau * rng.float()
  var corners: List<Vector> = [Vector {}], sharp = List<Vector>()
  for i in 0..7 {
    corner = corners[i] + Vector.toward(heading) * (0.8 + 0.3 * rng.float())
    corners.push(corner)
    degrees = if rng.chance(0.6) { 80.0 + 100.0 * rng.float() } else { 55.0 * rng.float() }
    if degrees >= 80.0 and i < 6 { sharp.push(corner) }
    heading += (if rng.chance(0.5) { degrees } else { -degrees }).to_radians()
  }

  track = skated(corners).track
  expect track.pivots.size == sharp.size
  for i, pivot in track.pivots {
    (before, after) = (motion.pose_at(track, pivot.at - 1e-6), motion.pose_at(track, pivot.at))
    expect before.edge.travel != after.edge.travel and after.position.distance(sharp[i]) < 0.3
  }
}

test "she turns at each sharp corner that's drawn, in order, and at no gentle one" (seed: u16) {
  set_time_limit(120s)
  expect_turns_at_sharp_corners(seed)
}

test "nor at a gentle one between two that swing the other way" {
  expect_turns_at_sharp_corners(31426)
}

// A point every `step` meters along the sides between these corners.
fn drawn_slowly(corners: [Vector], step: F64) -> List<Vector> {
  var points: List<Vector> = [corners[0]]
  for i in 1..corners.size {
    steps = (corners[i - 1].distance(corners[i]) / step).round().to_int_clamped(1)
    for j in 1..=steps {
      points.push(corners[i - 1].mix(corners[i], F64(j) / F64(steps)))
    }
  }

  points
}

// The rink is 1,020 pixels wide in a window of 1,400 by 850.
test "a line that doubles back for 0.6 m or more gets both turns, at any angle" {
  (back, way) = (each(0.6, 0.7, 0.8), Vector.toward(F64(5 * each(0..72)).to_radians()))
  points = drawn_slowly([-2.0, 0.0, -back, 1.5].map(meters => way * meters), 0.04)
  for line in [points, to_pixels(points, 1_020.0)] {
    shown = skated(line)
    last = shown.marks[shown.marks.size - 1].move
    expect turns(shown).size == 2 and last.action == :glide and last.edge.travel == :forward
  }
}

// Five sharp points in a row, each 0.6 to 1 m from the last. Half of them go straight back.
fn expect_turns_at_close_points(seed: u16) {
  var rng = random.new(seed), heading = tau * rng.float()
  var corners: List<Vector> = [Vector.toward(heading) * -1.5, Vector { x: rng.float() * 0.1 }]
  for _ in 0..5 {
    degrees = if rng.chance(0.5) { 180.0 } else { 135.0 + 90.0 * rng.float() }
    heading += degrees.to_radians()
    length = if rng.chance(0.5) { 0.6 } else { 0.6 + 0.4 * rng.float() }
    corners.push(corners[corners.size - 1] + Vector.toward(heading) * length)
  }

  points = drawn_slowly(corners, 0.01 + 0.09 * rng.float())
  track = skated(
    if rng.chance(0.5) { points } else { to_pixels(points, 700.0 + F64(rng.below(800))) }
  ).track
  expect track.pivots.size == 5

  // The stroke may stop 8 cm short of a tip, and its point may be found two steps before that.
  for i, pivot in track.pivots {
    expect motion.pose_at(track, pivot.at).position.distance(corners[i + 1]) < 0.35
  }
}

test "she turns once at each of several close points, however slowly they're drawn" (seed: u16) {
  set_time_limit(120s)
  expect_turns_at_close_points(seed)
}

test "even where a point is found as far from its tip as it can be" {
  expect_turns_at_close_points(each(26, 291, 25547))
}

fn expect_steady_bends(line: [Vector]) {
  track = skated(line).track
  strides = track.routine.strides
  for i in 1..strides.size {
    (before, after) = (strides[i - 1].leg, strides[i].leg)
    if before.corner is not none or before.arc.bend == after.arc.bend { continue }
    expect track.pivots.all(pivot => (pivot.at - track.starts[i]).abs() >= 0.35)
  }
}

test "she changes her bend nowhere near a turn's point" (seed: u16) {
  set_time_limit(120s)
  expect_steady_bends(scribble(seed).points)
}

test "even where the line curls up just before the point" {
  expect_steady_bends(jerks(each(546, 6013, 11305, 40086, 55585)).points)
}

fn is_one_three_turn(line: [Vector]) -> Bool { turns(skated(line)) == ["Three turn to backward"] }

fn mirrored(line: [Vector]) -> List<Vector> { line.map(point => Vector { ..point, x: -point.x }) }

test "the points of an m are three turns" {
  pair: List<Text> = ["Three turn to backward", "Three turn to forward"]
  expect turns(written("Emma"))[..4] == pair + pair
  expect turns(written("Michelle"))[..2] == pair
}

test "a 3 of any size is a three turn, and so is its mirror image" {
  three = humps(radius: F64(each(4..=24)) / 4.0)
  expect is_one_three_turn(three) and is_one_three_turn(mirrored(three))
}

test "so is a 3 whose halves cross at its tip" {
  three = humps()
  expect is_one_three_turn(three[..31] + three[30..].map(point => point - Vector { x: 0.05 }))
}

test "so is a 3 that's drawn to the whole pixel on a phone" {
  set_time_limit(120s)
  (radius, nudge) = (F64(each(5..=24)) / 4.0, Vector { x: 0.037, y: -0.211 } * F64(each(0..6)))
  expect is_one_three_turn(to_pixels(humps(radius: radius).map(point => point + nudge), 358.0))
}

// An arc from `start` to `end` that bends clockwise.
fn clockwise(start: Vector, end: Vector, radius: F64) -> List<Vector> {
  heading = (end - start).angle() + (start.distance(end) / (2.0 * radius)).asin()
  points_on(Arc.through(start, heading, end))
}

fn points_on(curve: Arc) -> List<Vector> {
  List.filled_by(31, i => curve.point_at(curve.length * F64(i) / 30.0))
}

test "a pointed arch is a bracket" {
  (left, top, right) = (Vector { x: -1.0 }, Vector { y: 3.0 }, Vector { x: 1.0 })
  expect titles(skated(clockwise(left, top, 5.0) + clockwise(top, right, 5.0))) == [
    "Push from the left foot",
    "Right forward outside",
    "Bracket to backward",
    "Right backward inside",
  ]
}

test "a right angle between two small humps is a three turn" {
  (left, point, right) = (Vector { x: -1.4 }, Vector {}, Vector { x: 1.4 })
  expect is_one_three_turn(clockwise(left, point, 1.0) + clockwise(point, right, 1.0))
}

fn rotated(line: [Vector], angle: F64) -> List<Vector> {
  line.map(point => Vector.toward(point.angle() + angle) * point.length())
}

// Three meters of arc from the center of the rink, whose first half meter lies along `direction`.
fn side(direction: F64, bend: Side, radius: F64) -> List<Vector> {
  heading = direction - bend.sign * 0.25 / radius
  points_on(Arc { start: Vector {}, heading, bend, radius: arc.Radius(radius), length: 3.0 })
}

test "a point is named by its bends, and by how the half meter on each side of it lies" (
  seed: u16,
) {
  set_time_limit(120s)
  (faces_inward, keeps_bend, is_plain, name) = each(
    (true, true, true, "Three turn"),
    (false, true, true, "Bracket"),
    (true, false, true, "Rocker"),
    (false, false, true, "Counter"),
    (true, true, false, "Three turn"),
    (false, true, false, "Three turn"),
    (true, false, false, "Rocker"),
    (false, false, false, "Rocker"),
  )

  var rng = random.new(seed)
  degrees_apart = if is_plain { 24.0 + 70.0 * rng.float() } else { 16.0 * rng.float() }
  (back, bend) = (tau * rng.float(), if rng.chance(0.5) { Side.left } else { Side.right })

  // A point faces into her circle if the line leaves it on the outer side of the way that it came.
  onward = back + degrees_apart.to_radians() * (if faces_inward { bend } else { bend.other() }).sign
  entry = side(back, bend.other(), 1.5 + 4.0 * rng.float()).reversed()
  exit = side(onward, if keeps_bend { bend } else { bend.other() }, 1.5 + 4.0 * rng.float())
  expect turns(skated(entry + exit)) == ["{name} to backward"]
}

// The line swings by `degrees` at its very tip, between two arcs of any bend and size.
fn curved_corner(seed: u16, degrees: F64) -> List<Vector> {
  var rng = random.new(seed)
  arrival = tau * rng.float()
  swing = (if rng.chance(0.5) { degrees } else { -degrees }).to_radians()
  sides = [arrival + tau / 2.0, arrival + swing].map(heading => {
    bend = if rng.chance(0.5) { Side.left } else { Side.right }
    radius = arc.Radius(1.0 / (0.01 + 0.99 * rng.float()))
    points_on(Arc { start: Vector {}, heading, bend, radius, length: 3.0 + rng.float() })
  })

  sides[0].reversed() + sides[1]
}

fn expect_turn_if_sharp(seed: u16, degrees: F64) {
  track = skated(curved_corner(seed, degrees)).track
  expect track.pivots.size == (if degrees >= 90.0 { 1 } else { 0 })
  expect track.pivots.all(pivot => motion.pose_at(track, pivot.at).position.length() < 0.3)
}

test "a right angle or more is a turn, and a slight kink isn't, however its sides curve" (
  seed: u16,
) {
  set_time_limit(120s)
  expect_turn_if_sharp(seed, each(40.0, 90.0, 105.0, 150.0))
}

test "even if its tip lies halfway between two of the line's points" {
  expect_turn_if_sharp(each(17010, 42020, 55087, 58349, 65370), 90.0)
}

fn expect_three_turn(seed: u16) {
  var rng = random.new(seed)
  upright = humps(radius: 1.0 + 3.0 * rng.float())
  angle = if rng.chance(0.5) { 0.0 } else { tau * rng.float() }
  nudge = Vector { x: rng.float(), y: rng.float() } * 0.2
  line = rotated(if rng.chance(0.5) { mirrored(upright) } else { upright }, angle)
  three = skated(to_pixels(line.map(point => point + nudge), 320.0 + F64(rng.below(600))))
  expect turns(three) == ["Three turn to backward"]
  turn = titles(three).find("Three turn to backward") else panic("there's no turn")
  (entry, exit) = (three.marks[turn - 1].move.edge, three.marks[turn + 1].move.edge)
  expect entry.foot == exit.foot and entry.rim != exit.rim
}

test "a 3 is a three turn between its own two edges, wherever and however it's drawn" (seed: u16) {
  set_time_limit(120s)
  expect_three_turn(seed)
}

test "even if its sharp point is found a step or two off its tip" {
  expect_three_turn(each(6582, 28570, 42227, 62072))
}
