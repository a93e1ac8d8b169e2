// Cuts a line at its sharp points, into smooth runs of evenly spaced points.
import ./sharp_points
import ./vector { Vector }

// The meters between a run's points.
pub const spacing = 0.1

// Once a sharp point is found, its shape is judged by this many steps, or half a meter, of the run
// on each side of it.
pub const side_span = 5

const smoothing_passes = 4

pub fn split(line: [Vector]) -> List<List<Vector>> {
  // One run ends, and the next begins, at each sharp point that's found. There are no other cuts.
  spec even = resampled(line)
  spec found = sharp_points.find(even)
  claim result.size == (if even.size < 2 { 0 } else { found.size + 1 })
  claim if even.size >= 2 {
    every i, at in found {
      identical(result[i].last(), even.get(at)) and identical(result[i + 1].first(), even.get(at))
    }
  }

  points = resampled(line)
  var runs = List<List<Vector>>(), start = 0
  if points.size < 2 { return runs }
  ends = sharp_points.find(points) + [points.size - 1]
  for i, end in ends {
    invariant runs.size == i and start == (if i == 0 { 0 } else { ends[i - 1] })
    invariant every j in 0..i { identical(runs[j].last(), points.get(ends[j])) }
    invariant every j in 1..i { identical(runs[j].first(), points.get(ends[j - 1])) }

    runs.push(smoothed(points[start..end + 1]))
    start = end
  }

  runs
}

pub fn resampled(line: [Vector]) -> List<Vector> {
  var points = List<Vector>(), next = 0.0
  for i in 1..line.size {
    step = line[i - 1].distance(line[i])
    while next < step {
      points.push(line[i - 1].mix(line[i], next / step))
      next += spacing
    }

    next -= step
  }

  if line.last() is some(end) and next < spacing / 2.0 { points.push(end) }
  points
}

// Takes out the shake of a hand, and leaves both ends where they are.
fn smoothed(run: [Vector]) -> List<Vector> {
  claim result.size == run.size
  claim identical(result.first(), run.first()) and identical(result.last(), run.last())

  var points: List<Vector> = run
  for _ in 0..smoothing_passes {
    rough = copy points
    for i in 1..rough.size - 1 {
      points[i] = rough[i - 1].mix(rough[i + 1], 0.5).mix(rough[i], 0.5)
    }
  }

  points
}
