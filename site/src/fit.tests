import math { tau }
import random
import ./runs
import ./shapes { circle, line, scribble }

test "a circle is refitted as a few arcs of its own radius" {
  arcs = arcs_along(runs.split(circle(3.0))[0])
  expect arcs.size <= 4
  expect arcs.all(one => one.bend == :left and one.radius.is_near(3.0, 0.1))
  expect arcs.sum(one => one.length).is_near(tau * 3.0, 0.15)
}

test "a wave changes its bend once" {
  wave =
    List.filled_by(101, i => Vector { x: F64(i) / 10.0, y: 2.0 * (tau * F64(i) / 100.0).sin() })
  bends = arcs_along(runs.split(wave)[0]).map(one => one.bend)
  change = bends.find(:left) else panic("it never bends left")
  expect change > 0 and bends[change..].all(bend => bend == :left)
}

test "a straight line is followed to its end" {
  arcs = arcs_along(runs.split(line([(-14.0, 0.0), (14.0, 0.0)]))[0])
  expect arcs[arcs.size - 1].end().distance(Vector { x: 14.0 }) < 0.2
}

fn gap(point: Vector, others: [Vector]) -> F64 {
  others.map(other => other.distance(point)).min() else F64.infinity()
}

// A sharp point that comes within half a meter of the last one is smoothed over, spur and all.
fn opens_with_spur(run: [Vector]) -> Bool {
  run.size > 8 and turn_between((run[4] - run[0]).angle(), (run[8] - run[4]).angle()).abs() > 1.15
}

fn expect_close_fit(seed: u16) {
  scribbled = runs.split(scribble(seed).points)
  for at, run in scribbled {
    arcs = arcs_along(run, starts_sharp: at > 0, ends_sharp: at + 1 < scribbled.size)
    expect arcs[0].start == run[0]
    for i in 1..arcs.size {
      expect arcs[i].start == arcs[i - 1].end() and arcs[i].heading == arcs[i - 1].end_heading()
    }

    fitted = arcs.flat_map(one => List.filled_by(31, i => one.point_at(one.length * F64(i) / 30.0)))
    expect fitted.all(point => gap(point, run) < 0.3)
    for i, point in run {
      expect gap(point, fitted) < (if i < 8 and opens_with_spur(run) { 0.5 } else { 0.3 })
    }
  }
}

test "the arcs join without a kink, and stay within a boot's length of the line" (seed: u16) {
  set_time_limit(120s)
  expect_close_fit(seed)
}

test "the arcs cut across a spur that's smoothed over" { expect_close_fit(each(3027, 3200, 9224)) }

test "the arcs follow a flick at the end, and a jog that falls between their probes" {
  set_time_limit(120s)
  expect_close_fit(each(2814, 5955, 6326, 8618, 13362, 13807, 15010))
}

test "a run that begins with a small hook backward is still followed" {
  arcs = arcs_along(runs.split(line([(0.3, 0.0), (0.0, 0.0), (4.0, 0.0)]))[0])
  expect arcs.sum(one => one.length) < 4.5
  expect arcs[arcs.size - 1].end().distance(Vector { x: 4.0 }) < 0.1
}

// A run that comes in along a line, and then circles on the spot for up to a meter and a half.
fn curling_run(seed: u16) -> List<Vector> {
  var rng = random.new(seed), heading = 0.0, points: List<Vector> = [Vector {}]
  (swerve, curl) = (0.1 * rng.normal(), 0.5 + 2.5 * rng.float())
  for i in 0..20 + rng.below(11) {
    heading += if i < 15 { swerve } else { curl }
    points.push(points[i] + Vector.toward(heading) * spacing)
  }

  points
}

// The meters from the start of these arcs to their first change of bend.
fn first_change(arcs: [Arc]) -> F64? {
  change = try arcs.find_where(one => one.bend != arcs[0].bend)
  arcs[..change].sum(one => one.length)
}

test "the arcs keep their bend beside a sharp point, however long the line lingers there" (
  seed: u16,
) {
  set_time_limit(120s)
  run = curling_run(seed)
  into = arcs_along(run, ends_sharp: true).reversed()
  out_of = arcs_along(run.reversed(), starts_sharp: true)
  for arcs in [into, out_of] { expect (first_change(arcs) else 0.35) >= 0.35 }
}
