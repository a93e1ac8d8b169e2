// Cuts a line at its sharp points, into smooth runs of evenly spaced points.
import ./vector { Vector, turn_between }

// The meters between a run's points.
pub const spacing = 0.1

// A sharp point's shape is judged by this many steps, or half a meter, on each side of it.
pub const side_span = 5

// A point is sharp if the line swings by `sharp_angle` radians within `reach` points of it.
const reach = 4
pub const sharp_angle = 1.15

// A small loop swings as far as a corner does, but a corner does most of that at its very tip. A
// hairpin is too tight to glide round, however round it is.
const tip_share = 0.78
const hairpin_angle = 1.9

// Figures were once kept with their pauses, which are knots up to this many meters across. A line
// that doubles back for 0.6 m is only just wider, since its stroke and its points fall short of it.
const widest_knot = 0.305

// Along a drawn arc, the swing may vary by this many radians.
const shake_angle = 0.15

const smoothing_passes = 4

// A run has a spur if, after one of these numbers of steps, it's less than `spur_share` of that way
// from where it began.
const shortest_spur = 5
const longest_spur = 9
const spur_share = 0.35

// The meters that a spur may stick out. A deeper one before a sharp point would have been found as
// a point itself, so at that end it's a small loop, which is kept.
const deepest_opening_spur = 0.5
const deepest_closing_spur = 0.29

// A run lingers where it gets less than this many meters on.
const least_progress = 0.08

pub fn split(line: [Vector]) -> List<List<Vector>> {
  // One run ends, and the next begins, at each sharp point that's found. There are no other cuts.
  spec even = resampled(line)
  spec found = sharp_points(even)
  claim result.size == (if even.size < 2 { 0 } else { found.size + 1 })
  claim if even.size >= 2 {
    every i, at in found {
      identical(result[i].last(), even.get(at)) and identical(result[i + 1].first(), even.get(at))
    }
  }

  points = resampled(line)
  var runs = List<List<Vector>>(), start = 0
  if points.size < 2 { return runs }
  ends = sharp_points(points) + [points.size - 1]
  for i, end in ends {
    invariant runs.size == i and start == (if i == 0 { 0 } else { ends[i - 1] })
    invariant every j in 0..i { identical(runs[j].last(), points.get(ends[j])) }
    invariant every j in 1..i { identical(runs[j].first(), points.get(ends[j - 1])) }

    runs.push(smoothed(points[start..end + 1]))
    start = end
  }

  runs
}

fn resampled(line: [Vector]) -> List<Vector> {
  var points = List<Vector>(), next = 0.0
  for i in 1..line.size {
    step = line[i - 1].distance(line[i])
    while next < step {
      points.push(line[i - 1].mix(line[i], next / step))
      next += spacing
    }

    next -= step
  }

  if line.last() is some(end) and next < spacing / 2.0 { points.push(end) }
  points
}

// A hairpin swings as far a step or two from its tip as it does at it. So where two tips are close,
// the point that's found for one can crowd out the other's, and that one's tip is put back.
fn sharp_points(points: [Vector]) -> List<Int> {
  claim every at in result { 0 < at < points.size - 1 }
  claim every i in 1..result.size { result[i - 1] < result[i] }

  // Putting one back moves no other, and loses none.
  claim every at in sharpest_points(points) { result.has(at) }

  sharpest = sharpest_points(points)
  tips = List.filled_by(points.size, i => i).filter(i => is_tip(points, i))
  found_tips =
    sharpest.filter_map(at => nearby(tips, at, reach - 1).min_by(tip => (tip - at).abs()))
  lost_tips = tips.filter(tip => not found_tips.has(tip) and doubles_back(points, tip, tips))
  var found = List<Int>()
  for i in reach + 1..points.size - 1 {
    invariant every at in sharpest { at >= i or found.has(at) }

    if sharpest.has(i) or lost_tips.has(i) { found.push(i) }
  }

  found
}

// A corner makes several points in a row look sharp, so only the sharpest of them counts.
fn sharpest_points(points: [Vector]) -> List<Int> {
  claim every at in result { reach < at < points.size - 1 }

  swings = List.filled_by(points.size, i => pointedness(points, i))
  var found = List<Int>()
  for i, swing in swings {
    if swing == 0.0 or i - (found.last() else 0) <= reach { continue }
    if swing + hidden_swing(points, i) < sharp_angle { continue }

    // A point that's sharp only by what's hidden mustn't take the place of a plain one.
    rivals = if swing < sharp_angle { reach } else { 2 }
    if swings[i - rivals..=i + rivals].all(other => other <= swing) { found.push(i) }
  }

  found
}

// It's sharp, and the line's two sides are closer together there than at the points beside it.
fn is_tip(points: [Vector], i: Int) -> Bool {
  if pointedness(points, i) < sharp_angle { return false }
  [i - 2, i - 1, i, i + 1, i + 2].min_by(at => points[at - 2].distance(points[at + 2])) == i
}

// There's another tip near this one, one of the two is a hairpin, and it's no part of a knot.
fn doubles_back(points: [Vector], tip: Int, tips: [Int]) -> Bool {
  near = nearby(tips, tip, 2 * reach)
  if near.size < 2 or near.all(at => pointedness(points, at) < hairpin_angle) { return false }
  around = nearby(tips, tip, 3 * reach).map(at => points[at])
  List
    .filled_by(around.size - 1, i => around[i].distance(around[i + 1]))
    .all(gap => gap > widest_knot)
}

fn nearby(tips: [Int], at: Int, steps: Int) -> List<Int> {
  tips.filter(tip => (tip - at).abs() <= steps)
}

// How far the line swings at this point, or zero if it's only part of a round bend.
fn pointedness(points: [Vector], i: Int) -> F64 {
  if i < reach or i + reach >= points.size { return 0.0 }
  swing = swing_at(points, i, reach).abs()
  is_round = swing < hairpin_angle and swing_at(points, i, reach / 2).abs() < tip_share * swing
  if is_round { 0.0 } else { swing }
}

// Sides that curve against a point, as two humps do, take their own swing off the one that's
// measured there. This gives back only the lesser side's, since a shaky line curves every way.
fn hidden_swing(points: [Vector], i: Int) -> F64 {
  if i <= 3 * reach or i + 3 * reach + 1 >= points.size { return 0.0 }
  against = if swing_at(points, i, reach) > 0.0 { -1.0 } else { 1.0 }

  // The tip may lie between two points, so the step on each side of this one is left out.
  before = steady_swing(points, i - 2 * reach - 1, against)
  after = steady_swing(points, i + reach + 1, against)
  max(min(before, after), 0.0)
}

// How far the line swings to the side of `sign` all along the `reach` steps after `from`. An arc
// swings evenly and another corner doesn't, so unevenness is taken off, beyond a hand's shake.
fn steady_swing(points: [Vector], from: Int, sign: F64) -> F64 {
  var least = F64.infinity(), most = F64.min_value()
  for i in from..=from + reach {
    swing = sign * swing_at(points, i, reach)
    least = min(least, swing)
    most = max(most, swing)
  }

  least - max(most - least - shake_angle, 0.0)
}

// This is positive to the left.
fn swing_at(points: [Vector], i: Int, span: Int) -> F64 {
  (before, after) = (points[i] - points[i - span], points[i + span] - points[i])
  turn_between(before.angle(), after.angle())
}

// Takes out the shake of a hand, and leaves both ends where they are.
fn smoothed(run: [Vector]) -> List<Vector> {
  claim result.size == run.size
  claim identical(result.first(), run.first()) and identical(result.last(), run.last())

  var points: List<Vector> = run
  for _ in 0..smoothing_passes {
    rough = copy points
    for i in 1..rough.size - 1 {
      points[i] = rough[i - 1].mix(rough[i + 1], 0.5).mix(rough[i], 0.5)
    }
  }

  points
}

// A sharp point that's too near an end, or the last sharp point, stays in its run as a spur. Arcs
// could only follow it by looping, so this cuts straight across it.
pub fn without_spurs(run: [Vector]) -> List<Vector> {
  closed = without_opening_spur(run.reversed(), deepest_closing_spur).reversed()
  without_opening_spur(closed, deepest_opening_spur)
}

fn without_opening_spur(run: [Vector], deepest: F64) -> List<Vector> {
  for end in reverse shortest_spur..=min(longest_spur, run.size - 1) {
    (from, to) = (run[0], run[end])
    across = from.distance(to) / spacing
    if across >= spur_share * F64(end) { continue }
    if run[..end].any(point => min(point.distance(from), point.distance(to)) > deepest) { break }
    steps = across.round().to_int_clamped(1)
    return List.filled_by(steps, i => from.mix(to, F64(i) / F64(steps))) + run[end..]
  }

  run
}

// Leaves out each point that has hardly moved on from the last one that's kept, except the end.
pub fn without_lingering(run: [Vector]) -> List<Vector> {
  var points: List<Vector> = [run[0]]
  for point in run[1..run.size - 1] {
    if point.distance(points[points.size - 1]) >= least_progress { points.push(point) }
  }

  points + [run[run.size - 1]]
}
