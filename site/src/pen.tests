// Lines that are drawn on screens of every size, with a pause somewhere along them.
import math { tau }
import random { Rng }
import ./arc { Arc }
import ./edge { Side }
import ./figure
import ./figure_helpers { turn_count }
import ./shapes { Screen }

// A hand on some screen, which reports a point every `step` meters.
data Hand { screen: Screen, step: F64 }

// Half of them are on a phone.
fn any_hand(edit rng: Rng) -> Hand {
  width = 320.0 + F64(rng.below(if rng.chance(0.5) { 80 } else { 1_200 }))
  step = 0.02 * 25.0.pow(rng.float())
  Hand { screen: Screen { width, has_whole_pixels: rng.chance(0.5) }, step }
}

fn Hand.pixels_along(self, curve: Arc) -> List<Vector> {
  steps = (curve.length / @step).to_int_clamped(1)
  List.filled_by(
    steps + 1,
    i => @screen.pixel_at(curve.point_at(curve.length * F64(i) / F64(steps))),
  )
}

fn Hand.draw(self, pixels: [Vector]) -> Stroke {
  var nib = Pen(@screen.width)
  for pixel in pixels { nib.move_to(pixel) }
  nib.stroke()
}

fn any_offset(edit rng: Rng) -> Vector {
  Vector { x: F64(rng.below(3) - 1), y: F64(rng.below(3) - 1) }
}

// From 10 to 200 moves, none of them more than a pixel from the spot, across or down.
fn any_pause(edit rng: Rng, spot: Vector) -> List<Vector> {
  (way, offset, angle) = (rng.below(5), any_offset(edit rng), tau * rng.float())
  List.filled_by(
    10 + rng.below(191),
    i => spot + match way {
      0 => offset * F64(i % 2)
      1 => offset * F64(i % 2 * 2 - 1)
      2 => any_offset(edit rng)
      3 => Vector { x: rng.float(), y: rng.float() } * 2.0 - Vector { x: 1.0, y: 1.0 }
      else => Vector.toward(angle + 0.7 * F64(i))
    },
  )
}

// A line of two arcs that swings by `degrees` where they meet, and pauses there and at both ends.
fn paused_line(seed: u16, degrees: F64) -> Stroke {
  var rng = random.new(seed)
  hand = any_hand(edit rng)
  bend = if rng.chance(0.5) { Side.left } else { Side.right }
  radius = arc.Radius(1.0 / (0.01 + 0.49 * rng.float()))
  start = Vector { x: rng.float(), y: rng.float() }
  first = Arc { start, heading: tau * rng.float(), bend, radius, length: 1.5 + rng.float() }
  swing = (if rng.chance(0.5) { degrees } else { -degrees }).to_radians()
  second = Arc { ..first, start: first.end(), heading: first.end_heading() + swing }
  (before, after) = (hand.pixels_along(first), hand.pixels_along(second))
  pauses = [before[0], after[0], after[after.size - 1]].map(spot => any_pause(edit rng, spot))
  hand.draw(pauses[0] + before + pauses[1] + after[1..] + pauses[2])
}

test "no pause of the hand makes a turn in a smooth line" (seed: u16) {
  set_time_limit(120s)
  expect turn_count(paused_line(seed, 0.0)) == 0
}

test "a sharp point has exactly one turn, however the hand pauses there" (seed: u16) {
  set_time_limit(120s)
  expect turn_count(paused_line(seed, each(135.0, 150.0, 180.0))) == 1
}

test "a pause of any length uses up none of the 400 meters" {
  set_time_limit(120s)
  hand = Hand { screen: Screen { width: 320.0 }, step: 0.1 }
  (start, spot, end) =
    (Vector { x: 100.0, y: 99.0 }, Vector { x: 160.0, y: 99.0 }, Vector { x: 220.0, y: 99.0 })
  pause = List.filled_by(20_001, i => spot + Vector { x: F64(i % 2) })
  expect hand.draw([start] + pause + [end]) == hand.draw([start, spot, end])
}

test "a tap never becomes a figure, however long it trembles" (seed: u16) {
  var rng = random.new(seed)
  hand = any_hand(edit rng)
  expect hand.draw(any_pause(edit rng, Vector { x: 160.0, y: 99.0 })).length < figure.shortest
}

// At the top of a curve, whole pixels may go up and down by one, so this stays between two tops.
test "a line that never turns back is left just as it was drawn" (seed: u16) {
  var rng = random.new(seed)
  hand = any_hand(edit rng)
  (heading, radius) = (tau / 4.0 * F64(rng.below(4)), arc.Radius(0.5 + 7.5 * rng.float()))
  quarter = Arc { start: Vector {}, heading, bend: :left, radius, length: radius * tau / 4.0 }
  pixels = hand.pixels_along(quarter)
  expect hand.draw(pixels)
    == Stroke.through(pixels.map(pixel => Pen(hand.screen.width).place_of(pixel)))
}

test "a line that pauses at every corner is ended at 400 meters, and no sooner" {
  set_time_limit(120s)
  var rng = random.new(1), nib = Pen(320.0), corners = 0
  while not nib.draft.is_full() {
    corner = Vector { x: if corners % 2 == 0 { 30.0 } else { 290.0 }, y: 60.0 + 4.0 * F64(corners) }
    for pixel in [corner] + any_pause(edit rng, corner) { nib.move_to(pixel) }
    corners += 1
  }

  // Each crossing takes 26 meters.
  expect corners == 17 and nib.stroke() == nib.draft and turn_count(nib.stroke()) == 15
}

// On a phone, whole pixels or a pause can leave its tip flat, which the fit takes for a round bend.
fn turns_in_v(hand: Hand, pause: [Vector]) -> Int? {
  (tip, steps) = (Vector { y: -3.0 }, (6.7 / hand.step).to_int_clamped(1))
  sides = [-3.0, 3.0].map(
    x => List.filled_by(
      steps,
      i => hand.screen.pixel_at(tip.mix(Vector { x, y: 3.0 }, F64(i + 1) / F64(steps))),
    )
  )
  at_tip = ([Vector {}] + pause).map(offset => hand.screen.pixel_at(tip) + offset)
  turn_count(hand.draw(sides[0].reversed() + at_tip + sides[1]))
}

test "a V keeps its turn on a phone, with a pause at its tip or without" {
  set_time_limit(120s)
  step = each(0.02, 0.04, 0.05, 0.1, 0.25, 1.0, 7.0)
  screen = Screen { width: F64(each(320..=390)), has_whole_pixels: each(true, false) }
  hand = Hand { screen, step }
  expect turns_in_v(hand, []) == 1
  for offset in [Vector { x: 1.0 }, Vector { y: 1.0 }, Vector { y: -1.0 }] {
    for other in [Vector {}, offset * -1.0] {
      expect turns_in_v(hand, [offset, other].repeat(10)) == 1
    }
  }
}
