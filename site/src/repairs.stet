// Takes out of a run what the fit's arcs couldn't follow.
import ./runs { spacing }
import ./vector { Vector }

// A run has a spur if, after one of these numbers of steps, it's less than `spur_share` of that way
// from where it began.
const shortest_spur = 5
const longest_spur = 9
const spur_share = 0.35

// The meters that a spur may stick out. A deeper one before a sharp point would have been found as
// a point itself, so at that end it's a small loop, which is kept.
const deepest_opening_spur = 0.5
const deepest_closing_spur = 0.29

// A sharp point that's too near an end, or the last sharp point, stays in its run as a spur. Arcs
// could only follow it by looping, so this cuts straight across it.
pub fn without_spurs(run: [Vector]) -> List<Vector> {
  closed = without_opening_spur(run.reversed(), deepest_closing_spur).reversed()
  without_opening_spur(closed, deepest_opening_spur)
}

fn without_opening_spur(run: [Vector], deepest: F64) -> List<Vector> {
  for end in reverse shortest_spur..=min(longest_spur, run.size - 1) {
    (from, to) = (run[0], run[end])
    across = from.distance(to) / spacing
    if across >= spur_share * F64(end) { continue }
    if run[..end].any(point => min(point.distance(from), point.distance(to)) > deepest) { break }
    steps = across.round().to_int_clamped(1)
    return List.filled_by(steps, i => from.mix(to, F64(i) / F64(steps))) + run[end..]
  }

  run
}

// A run lingers where it gets less than this many meters on.
const least_progress = 0.08

// Leaves out each point that has hardly moved on from the last one that's kept, except the end.
pub fn without_lingering(run: [Vector]) -> List<Vector> {
  var points: List<Vector> = [run[0]]
  for point in run[1..run.size - 1] {
    if point.distance(points[points.size - 1]) >= least_progress { points.push(point) }
  }

  points + [run[run.size - 1]]
}
