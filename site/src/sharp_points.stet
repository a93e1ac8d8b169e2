// Finds the sharp points of a line whose points are evenly spaced. Each is a position in that line.
//
// A sharp point is nearly always a *peak*, which is where the line swings furthest. A *tip* is
// where the line's two sides are closest together. They're usually the same place, but a hairpin
// swings as far a step or two from its tip as it does at it. Its peak can then lie so near to the
// next corner that this gets no peak of its own. That corner's tip is then its sharp point.
import ./vector { Vector, turn_between }

pub fn find(points: [Vector]) -> List<Int> {
  claim every at in result { 0 < at < points.size - 1 }
  claim every i in 1..result.size { result[i - 1] < result[i] }

  // Putting a tip back moves no peak, and loses none.
  claim every at in peaks_of(points) { result.has(at) }

  peaks = peaks_of(points)
  tips = crowded_out_tips(points, peaks)
  var found = List<Int>()
  for i in reach + 1..points.size - 1 {
    invariant every at in peaks { at >= i or found.has(at) }

    if peaks.has(i) or tips.has(i) { found.push(i) }
  }

  found
}

// Measuring a swing, which peaks and tips both need

// A point is sharp if the line swings by `sharp_angle` radians within `reach` points of it.
const reach = 4
pub const sharp_angle = 1.15

// A small loop swings as far as a corner does, but a corner does most of that within half the
// reach. A hairpin is too tight to glide round, however round it is.
const corner_share = 0.78
const hairpin_angle = 1.9

// How far the line swings at this point, or zero if it's only part of a round bend.
fn pointedness(points: [Vector], i: Int) -> F64 {
  if i < reach or i + reach >= points.size { return 0.0 }
  swing = swing_at(points, i, reach).abs()
  is_round = swing < hairpin_angle and swing_at(points, i, reach / 2).abs() < corner_share * swing
  if is_round { 0.0 } else { swing }
}

// This is positive to the left.
fn swing_at(points: [Vector], i: Int, span: Int) -> F64 {
  (before, after) = (points[i] - points[i - span], points[i + span] - points[i])
  turn_between(before.angle(), after.angle())
}

// Finding the peaks

// Along a drawn arc, the swing may vary by this many radians.
const shake_angle = 0.15

// A corner makes several points in a row look sharp, so only the sharpest of them is a peak.
fn peaks_of(points: [Vector]) -> List<Int> {
  claim every at in result { reach < at < points.size - 1 }

  swings = List.filled_by(points.size, i => pointedness(points, i))
  var found = List<Int>()
  for i, swing in swings {
    if swing == 0.0 or i - (found.last() else 0) <= reach { continue }
    if swing + hidden_swing(points, i) < sharp_angle { continue }

    // A point that's sharp only by what's hidden mustn't take the place of a plain one.
    rivals = if swing < sharp_angle { reach } else { 2 }
    if swings[i - rivals..=i + rivals].all(other => other <= swing) { found.push(i) }
  }

  found
}

// Sides that curve against a point, as two humps do, take their own swing off the one that's
// measured there. This gives back only the lesser side's, since a shaky line curves every way.
fn hidden_swing(points: [Vector], i: Int) -> F64 {
  if i <= 3 * reach or i + 3 * reach + 1 >= points.size { return 0.0 }
  against = if swing_at(points, i, reach) > 0.0 { -1.0 } else { 1.0 }

  // The corner may lie between two points, so the step on each side of this one is left out.
  before = steady_swing(points, i - 2 * reach - 1, against)
  after = steady_swing(points, i + reach + 1, against)
  max(min(before, after), 0.0)
}

// How far the line swings to the side of `sign` all along the `reach` steps after `from`. An arc
// swings evenly and another corner doesn't, so unevenness is taken off, beyond a hand's shake.
fn steady_swing(points: [Vector], from: Int, sign: F64) -> F64 {
  var least = F64.infinity(), most = F64.min_value()
  for i in from..=from + reach {
    swing = sign * swing_at(points, i, reach)
    least = min(least, swing)
    most = max(most, swing)
  }

  least - max(most - least - shake_angle, 0.0)
}

// Finding the tips that were crowded out

// Figures were once kept with their pauses, which are knots up to this many meters across. A line
// that doubles back for 0.6 m is only just wider, since its stroke and its points fall short of it.
const widest_knot = 0.305

// Each peak stands for the tip that's nearest to it. These are the others where the line doubles
// back.
fn crowded_out_tips(points: [Vector], peaks: [Int]) -> List<Int> {
  tips = List.filled_by(points.size, i => i).filter(i => is_tip(points, i))
  with_peaks = peaks.filter_map(at => nearby(tips, at, reach - 1).min_by(tip => (tip - at).abs()))
  tips.filter(tip => not with_peaks.has(tip) and doubles_back(points, tip, tips))
}

// It's sharp, and the line's two sides are closer together there than at the points beside it.
fn is_tip(points: [Vector], i: Int) -> Bool {
  if pointedness(points, i) < sharp_angle { return false }
  [i - 2, i - 1, i, i + 1, i + 2].min_by(at => points[at - 2].distance(points[at + 2])) == i
}

// There's another tip near this one, one of the two is a hairpin, and it's no part of a knot.
fn doubles_back(points: [Vector], tip: Int, tips: [Int]) -> Bool {
  near = nearby(tips, tip, 2 * reach)
  if near.size < 2 or near.all(at => pointedness(points, at) < hairpin_angle) { return false }
  around = nearby(tips, tip, 3 * reach).map(at => points[at])
  List
    .filled_by(around.size - 1, i => around[i].distance(around[i + 1]))
    .all(gap => gap > widest_knot)
}

fn nearby(tips: [Int], at: Int, steps: Int) -> List<Int> {
  tips.filter(tip => (tip - at).abs() <= steps)
}
