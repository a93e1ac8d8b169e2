// Takes the pauses out of the pixels that a pointer has passed. On a phone one pixel is up to 11 cm
// of ice, so a finger that rests there draws a knot of sharp points. Ignoring every small move
// would blunt the real ones, so this changes a line only where it turns back on itself.
import ./bounds { Bounds }
import ./sharp_points { sharp_angle }
import ./vector { Vector, turn_between }

// A resting finger stays this many pixels from its spot, across and down. A browser rounds its
// coordinates, which the extra allows for.
const reach = 1.005

// The way that a line runs is judged from this many pixels away, which is clear of any pause.
const clearance = 3.2

// A point that's sharper than this may come back over its own pixels, with no tremble at all.
const retracing_angle = 90.0.to_radians()

// These are positions in `trail`. All of `start..end` is within reach of one spot, and `first` and
// `last` are where it first and last turns back.
data Pause { trail: [Vector], start: Int, first: Int, last: Int, end: Int }

fn Pause.resting(self) -> [Vector] { @trail[@start..@end] }
fn Pause.arriving(self) -> [Vector] { @trail[@start..=@first] }
fn Pause.shaking(self) -> [Vector] { @trail[@first..=@last] }
fn Pause.leaving(self) -> [Vector] { @trail[@last..@end] }
fn Pause.after(self) -> [Vector] { @trail[@end..] }

// The pixels just before a pause, and just after it.
data Ends { entry: Vector, exit: Vector }

// The pixels that take the line most and least out of its way.
fn Ends.outermost(self, pixels: [Vector]) -> Vector? { pixels.max_by(pixel => @detour(pixel)) }
fn Ends.innermost(self, pixels: [Vector]) -> Vector? { pixels.min_by(pixel => @detour(pixel)) }
fn Ends.detour(self, by: Vector) -> F64 { @entry.distance(by) + by.distance(@exit) }

pub fn steadied(trail: [Vector]) -> List<Vector> {
  var steady = List<Vector>(), done = 0
  for i in 1..trail.size - 1 {
    if i < done or not turns_back(trail, i) { continue }
    pause = pause_at(trail, i, done)
    steady.extend(trail[done..pause.start])
    steady.append(meant_by(pause, steady))
    done = pause.end
  }

  steady + trail[done..]
}

// Whether the next step goes against the last, or toward a pixel that the pointer has just left.
fn turns_back(trail: [Vector], i: Int) -> Bool {
  (here, next) = (trail[i], trail[i + 1])
  if (here - trail[i - 1]).dot(next - here) < 0.0 { return true }
  for earlier in reverse trail[..i - 1] {
    if not are_within(earlier, here, 2.0 * reach) { break }
    if earlier.distance(next) < earlier.distance(here) { return true }
  }

  false
}

// The line turns back at `first`, and the pause begins no sooner than `earliest`.
fn pause_at(trail: [Vector], first: Int, earliest: Int) -> Pause {
  end = first + resting_count(trail[first..])
  var last = min(end, trail.size - 1) - 1
  while not turns_back(trail, last) { last -= 1 }
  start = last + 1 - resting_count(trail[earliest..=last].reversed())
  Pause { trail, start, first, last, end }
}

// How many of these pixels, from the first on, are within reach of one spot.
fn resting_count(pixels: [Vector]) -> Int {
  var covered = Bounds.at(pixels[0])
  for i, pixel in pixels {
    covered.include(pixel)
    extent = covered.extent()
    if extent.x > 2.0 * reach or extent.y > 2.0 * reach { return i }
  }

  pixels.size
}

// The pixels that take a pause's place. `steady` is the line up to it.
fn meant_by(pause: Pause, steady: [Vector]) -> List<Vector> {
  // At an end of the line, a pause leaves only its middle.
  (some(entry), some(exit)) =
    (steady.last(), pause.after().first()) else return [mean(pause.shaking())]
  ends = Ends { entry, exit }
  swing = swing_across(pause, steady, ends)
  homes = pause.homes()

  // A sharp point keeps its tip and nothing else, since a flat one would pass for a round bend.
  if keeps_only_tip(swing, not homes.is_empty()) {
    return [ends.outermost(pause.resting()) else panic("the pause is empty")]
  }

  // Otherwise the line goes through one spot, which neither blunts a corner nor kinks a curve.
  home = if swing >= sharp_angle { ends.outermost(homes) } else { ends.innermost(homes) }
  path_through(pause, home else pause.mean_spot(), ends)
}

// How many radians the line swings by, between the pixels that are clear of the pause on each side.
fn swing_across(pause: Pause, steady: [Vector], ends: Ends) -> F64 {
  middle = mean(pause.shaking())
  from = steady.last_where(pixel => pixel.distance(middle) > clearance) else ends.entry
  to = pause.after().first_where(pixel => pixel.distance(middle) > clearance) else ends.exit
  turn_between((middle - from).angle(), (to - middle).angle()).abs()
}

// A cut at a home leaves a corner as it was drawn, so that's better than a bare tip. But a point
// that's sharp enough to come back over its own pixels can seem to have a home where it has none.
fn keeps_only_tip(swing: F64, has_home: Bool) -> Bool {
  if has_home { swing >= retracing_angle } else { swing >= sharp_angle }
}

// A home is a pixel that the finger arrived by and keeps coming back to, so a cut there leaves no
// trace. These are the ones that it comes back to most.
fn Pause.homes(self) -> List<Vector> {
  central = @arriving().filter(pixel => @shaking().all(other => are_within(pixel, other, reach)))
  visited = central.map(pixel => (pixel, @resting().count(other => other == pixel)))
  most = visited.map(((_, visits)) => visits).max() else 0
  visited.filter_map(((pixel, visits)) => if visits == most and visits > 1 { pixel } else { none })
}

// This stands in for a home. It takes in a pixel on each side of the shaking.
fn Pause.mean_spot(self) -> Vector { mean(@trail[max(@first - 1, @start)..min(@last + 2, @end)]) }

// The pause's own pixels that lead straight to `spot`, and those that lead straight on from it.
fn path_through(pause: Pause, spot: Vector, ends: Ends) -> List<Vector> {
  way_out = approach(ends.exit, pause.leaving().reversed(), spot).reversed()
  approach(ends.entry, pause.arriving(), spot) + [spot] + way_out
}

// The first of `pixels`, for as long as they lead from `from` straight on toward `spot`.
fn approach(from: Vector, pixels: [Vector], spot: Vector) -> List<Vector> {
  var here = from
  for i, next in pixels {
    is_nearer = 0.0 < next.distance(spot) < here.distance(spot)
    if not is_nearer or (next - here).dot(spot - next) < 0.0 { return pixels[..i] }
    here = next
  }

  pixels
}

fn are_within(one: Vector, other: Vector, pixels: F64) -> Bool {
  (one.x - other.x).abs() <= pixels and (one.y - other.y).abs() <= pixels
}

fn mean(pixels: [Vector]) -> Vector {
  Vector { x: pixels.sum(pixel => pixel.x), y: pixels.sum(pixel => pixel.y) } / F64(pixels.size)
}
