// Takes the pauses out of the pixels that a pointer has passed. On a phone one pixel is up to 11 cm
// of ice, so a finger that rests there draws a knot of sharp points. Ignoring every small move
// would blunt the real ones, so this changes a line only where it turns back on itself.
import ./runs { hairpin_angle, sharp_angle }
import ./vector { Vector, turn_between }

// A resting finger stays this many pixels from its spot, across and down. A browser rounds its
// coordinates, which the extra allows for.
const reach = 1.005

// The way that a line runs is judged from this many pixels away, which is clear of any pause.
const clearance = 3.2

// These are positions in a trail. All of `start..end` is within reach of one spot, and `first` and
// `last` are where it first and last turns back.
data Pause { start: Int, first: Int, last: Int, end: Int }

// Each pause becomes one spot, and the steady way in to it and out of it.
pub fn steadied(trail: [Vector]) -> List<Vector> {
  var steady = List<Vector>(), done = 0
  for i in 1..trail.size - 1 {
    if i < done or not turns_back(trail, i) { continue }
    pause = pause_at(trail, i, done)
    steady.extend(trail[done..pause.start])
    spot = spot_of(pause, trail, steady)
    way_in = approach(steady.last() else spot, trail[pause.start..=pause.first], spot)
    way_out =
      approach(trail.get(pause.end) else spot, trail[pause.last..pause.end].reversed(), spot)
    steady.extend(way_in + [spot] + way_out.reversed())
    done = pause.end
  }

  steady + trail[done..]
}

// Whether the next step goes against the last, or toward a pixel that the pointer has just left.
fn turns_back(trail: [Vector], i: Int) -> Bool {
  (here, next) = (trail[i], trail[i + 1])
  if (here - trail[i - 1]).dot(next - here) < 0.0 { return true }
  for earlier in reverse trail[..i - 1] {
    if not are_within(earlier, here, 2.0 * reach) { break }
    if earlier.distance(next) < earlier.distance(here) { return true }
  }

  false
}

// The line turns back at `first`, and the pause begins no sooner than `earliest`.
fn pause_at(trail: [Vector], first: Int, earliest: Int) -> Pause {
  end = first + resting_count(trail[first..])
  var last = min(end, trail.size - 1) - 1
  while not turns_back(trail, last) { last -= 1 }
  start = last + 1 - resting_count(trail[earliest..=last].reversed())
  Pause { start, first, last, end }
}

// How many of these pixels, from the first on, are within reach of one spot.
fn resting_count(pixels: [Vector]) -> Int {
  var low = pixels[0], high = pixels[0]
  for i, pixel in pixels {
    low = Vector { x: min(low.x, pixel.x), y: min(low.y, pixel.y) }
    high = Vector { x: max(high.x, pixel.x), y: max(high.y, pixel.y) }
    if not are_within(low, high, 2.0 * reach) { return i }
  }

  pixels.size
}

// Where the finger meant to be. `steady` is the line up to the pause.
fn spot_of(pause: Pause, trail: [Vector], steady: [Vector]) -> Vector {
  Pause { start, first, last, end } = pause
  (resting, shaking) = (trail[start..end], trail[first..=last])
  middle = mean(shaking)
  (some(entry), some(exit)) = (steady.last(), trail.get(end)) else return middle
  from = steady.last_where(pixel => pixel.distance(middle) > clearance) else entry
  to = trail[end..].first_where(pixel => pixel.distance(middle) > clearance) else exit
  swing = turn_between((middle - from).angle(), (to - middle).angle()).abs()

  // A sharp point keeps its tip, and a smooth line doesn't gain one.
  outward = if swing >= sharp_angle { 1.0 } else { -1.0 }
  tip = resting.min_by(pixel => -detour(entry, pixel, exit)) else panic("the pause is empty")

  // If the finger keeps coming back to a pixel that it arrived by, a cut there leaves no trace. But
  // a hairpin comes back over its own pixels too.
  homes = trail[start..=first].filter(
    pixel => shaking.all(other => are_within(pixel, other, reach)) and visits(pixel, resting) > 1
  )
  home = homes.min_by(pixel => (-visits(pixel, resting), -outward * detour(entry, pixel, exit)))
  if home is some(spot) and swing < hairpin_angle { return spot }
  if swing >= sharp_angle { tip } else { mean(trail[max(first - 1, start)..min(last + 2, end)]) }
}

// The first of `pixels`, for as long as they lead from `from` straight on toward `spot`.
fn approach(from: Vector, pixels: [Vector], spot: Vector) -> List<Vector> {
  var here = from
  for i, next in pixels {
    is_nearer = 0.0 < next.distance(spot) < here.distance(spot)
    if not is_nearer or (next - here).dot(spot - next) < 0.0 { return pixels[..i] }
    here = next
  }

  pixels
}

fn are_within(one: Vector, other: Vector, pixels: F64) -> Bool {
  (one.x - other.x).abs() <= pixels and (one.y - other.y).abs() <= pixels
}

fn visits(pixel: Vector, pixels: [Vector]) -> Int { pixels.count(other => other == pixel) }

fn detour(from: Vector, by: Vector, to: Vector) -> F64 { from.distance(by) + by.distance(to) }

fn mean(pixels: [Vector]) -> Vector {
  Vector { x: pixels.sum(pixel => pixel.x), y: pixels.sum(pixel => pixel.y) } / F64(pixels.size)
}
