// Takes the pauses out of the pixels that a pointer has passed. On a phone one pixel is up to 11 cm
// of ice, so a finger that rests there draws a knot of sharp points. Ignoring every small move
// would blunt the real ones, so this changes a line only where it turns back on itself.
import ./bounds { Bounds }
import ./sharp_points { sharp_angle }
import ./vector { Vector, turn_between }

// A resting finger stays this many pixels from its spot, across and down. A browser rounds its
// coordinates, which the extra allows for.
const reach = 1.005

// The way that a line runs is judged from this many pixels away, which is clear of any pause.
const clearance = 3.2

// A point that's sharper than this may come back over its own pixels, with no tremble at all.
const retracing_angle = 90.0.to_radians()

// These are positions in a trail. All of `start..end` is within reach of one spot, and `first` and
// `last` are where it first and last turns back.
data Pause { start: Int, first: Int, last: Int, end: Int }

pub fn steadied(trail: [Vector]) -> List<Vector> {
  var steady = List<Vector>(), done = 0
  for i in 1..trail.size - 1 {
    if i < done or not turns_back(trail, i) { continue }
    pause = pause_at(trail, i, done)
    steady.extend(trail[done..pause.start])
    steady.append(meant_by(pause, trail, steady))
    done = pause.end
  }

  steady + trail[done..]
}

// Whether the next step goes against the last, or toward a pixel that the pointer has just left.
fn turns_back(trail: [Vector], i: Int) -> Bool {
  (here, next) = (trail[i], trail[i + 1])
  if (here - trail[i - 1]).dot(next - here) < 0.0 { return true }
  for earlier in reverse trail[..i - 1] {
    if not are_within(earlier, here, 2.0 * reach) { break }
    if earlier.distance(next) < earlier.distance(here) { return true }
  }

  false
}

// The line turns back at `first`, and the pause begins no sooner than `earliest`.
fn pause_at(trail: [Vector], first: Int, earliest: Int) -> Pause {
  end = first + resting_count(trail[first..])
  var last = min(end, trail.size - 1) - 1
  while not turns_back(trail, last) { last -= 1 }
  start = last + 1 - resting_count(trail[earliest..=last].reversed())
  Pause { start, first, last, end }
}

// How many of these pixels, from the first on, are within reach of one spot.
fn resting_count(pixels: [Vector]) -> Int {
  var covered = Bounds.at(pixels[0])
  for i, pixel in pixels {
    covered.include(pixel)
    extent = covered.extent()
    if extent.x > 2.0 * reach or extent.y > 2.0 * reach { return i }
  }

  pixels.size
}

// The pixels that take a pause's place. `steady` is the line up to it.
fn meant_by(pause: Pause, trail: [Vector], steady: [Vector]) -> List<Vector> {
  Pause { start, first, last, end } = pause
  (resting, shaking) = (trail[start..end], trail[first..=last])
  middle = mean(shaking)
  (some(entry), some(exit)) = (steady.last(), trail.get(end)) else return [middle]
  from = steady.last_where(pixel => pixel.distance(middle) > clearance) else entry
  to = trail[end..].first_where(pixel => pixel.distance(middle) > clearance) else exit
  swing = turn_between((middle - from).angle(), (to - middle).angle()).abs()

  // If the finger keeps coming back to a pixel that it arrived by, a cut there leaves no trace.
  outward = if swing >= sharp_angle { 1.0 } else { -1.0 }
  homes = trail[start..=first].filter(
    pixel => shaking.all(other => are_within(pixel, other, reach)) and visits(pixel, resting) > 1
  )
  home = homes.min_by(pixel => (-visits(pixel, resting), -outward * detour(entry, pixel, exit)))

  // A sharp point keeps its tip and nothing else, since a flat one would pass for a round bend.
  if swing >= (if home is none { sharp_angle } else { retracing_angle }) {
    return [resting.min_by(pixel => -detour(entry, pixel, exit)) else panic("the pause is empty")]
  }

  spot = home else mean(trail[max(first - 1, start)..min(last + 2, end)])
  way_out = approach(exit, trail[last..end].reversed(), spot).reversed()
  approach(entry, trail[start..=first], spot) + [spot] + way_out
}

// The first of `pixels`, for as long as they lead from `from` straight on toward `spot`.
fn approach(from: Vector, pixels: [Vector], spot: Vector) -> List<Vector> {
  var here = from
  for i, next in pixels {
    is_nearer = 0.0 < next.distance(spot) < here.distance(spot)
    if not is_nearer or (next - here).dot(spot - next) < 0.0 { return pixels[..i] }
    here = next
  }

  pixels
}

fn are_within(one: Vector, other: Vector, pixels: F64) -> Bool {
  (one.x - other.x).abs() <= pixels and (one.y - other.y).abs() <= pixels
}

fn visits(pixel: Vector, pixels: [Vector]) -> Int { pixels.count(other => other == pixel) }

fn detour(from: Vector, by: Vector, to: Vector) -> F64 { from.distance(by) + by.distance(to) }

fn mean(pixels: [Vector]) -> Vector {
  Vector { x: pixels.sum(pixel => pixel.x), y: pixels.sum(pixel => pixel.y) } / F64(pixels.size)
}
