// How near the finished tracing is to the stroke as it was drawn.
import ./figure { Figure, compose }
import ./lettering
import ./shapes { jerks, jumping, line, scribble }
import ./stroke { Stroke }
import ./vector { Vector }

// README.md gives these limits, in meters.
const boot_length = 0.3
const longest_spur = 0.6

// The grooves that are painted, as points a few centimeters apart.
fn grooves_of(shown: Figure) -> List<Vector> {
  shown.marks.flat_map(mark => mark.cuts.filter(cut => cut.grain == :groove)).flat_map(cut => {
    steps = (cut.arc.length / 0.1).to_int_clamped(3)
    List.filled_by(steps + 1, i => cut.arc.point_at(cut.arc.length * F64(i) / F64(steps)))
  })
}

fn is_beside(point: Vector, path: [Vector]) -> Bool {
  for i in 1..path.size {
    (from, to) = (path[i - 1], path[i])
    share = (point - from).dot(to - from) / max((to - from).dot(to - from), 1e-12)
    if point.distance(from.mix(to, share.clamp(0.0, 1.0))) < boot_length { return true }
  }

  false
}

fn expect_likeness(drawn: Stroke) {
  shown = compose(drawn, :worn) else return
  traced = grooves_of(shown)
  expect traced.filter(point => not is_beside(point, drawn.points)) == []

  // Only a spur is left out, which is beside a turn or an end.
  turns = shown.track.routine.strides.filter(stride => stride.leg.corner is not none)
  tips = turns.map(stride => stride.leg.arc.end()) + [traced[0], traced[traced.size - 1]]
  missed = drawn.points.filter(point => not is_beside(point, traced))
  expect missed.filter(point => tips.all(tip => tip.distance(point) >= longest_spur)) == []

  // A slalom or a row of curls could stay near the line, but would be longer.
  expect shown.track.length < drawn.length + boot_length
}

test "the tracing stays within a boot's length of a scribble" (seed: u16) {
  set_time_limit(120s)
  expect_likeness(scribble(seed))
}

test "the tracing stays within a boot's length of a jerky line" (seed: u16) {
  set_time_limit(120s)
  expect_likeness(jerks(seed))
}

test "the tracing stays within a boot's length of a pointer that jumps about" (
  jumps: [(i8, i8); 12],
) {
  set_time_limit(120s)
  expect_likeness(jumping(jumps, each(0.004, 0.02)))
}

test "the tracing stays within a boot's length of each letter, large or small" {
  set_time_limit(120s)
  expect_likeness(
    lettering.write(each("Emma", "abcdefghi", "jklmnopqr", "stuvwxyz", "m ".repeat(10)))
  )
}

// Each of these once made a loop more than a meter off the stroke.
test "a line that doubles back within half a meter of a sharp point makes no loop" {
  set_time_limit(120s)
  rest = each(
    line([(-0.45, -0.07), (0.5, 0.1), (-0.27, -0.25), (-2.0, -1.0)]),
    line([(0.15, 0.1), (-0.07, -0.27), (0.35, 0.5), (-2.0, -1.0)]),
    line([(-0.42, -0.22), (0.07, 0.07), (0.4, 0.15), (-2.0, -1.0)]),
    line([(-0.27, -0.3), (0.4, 0.5), (-0.07, 0.2), (1.0, 2.0)]),
  )
  expect_likeness(Stroke.through(line([(-2.0, 0.0), (0.0, 0.0)]) + rest))
}

test "a scribble that begins or ends with a flick makes no loop" {
  set_time_limit(120s)
  expect_likeness(scribble(each(2814, 8618, 13362, 30290, 36264, 63883)))
}

test "a jerky line makes no loop off the stroke" {
  set_time_limit(120s)
  expect_likeness(jerks(each(6411, 24864, 37606, 51642, 56405)))
}

test "holding her bend into a point doesn't take her off the line" {
  set_time_limit(120s)
  expect_likeness(jerks(each(1530, 12829, 49295, 59536, 63715)))
}

// A link can hold a line like this. The longest of these once took her 350 meters off the rink.
test "she stays on a line that shuttles on the spot, in step with the fit's own points" {
  set_time_limit(120s)
  (x, y, steps) = each((0.1, 0.0, 4_000), (0.1, 0.0, 400), (0.2, 0.0, 136), (0.0, 0.2, 137))
  shuttle = List.filled_by(steps, i => Vector { x, y } * F64(i % 2))
  expect_likeness(Stroke.through(shuttle))
  expect_likeness(Stroke.through(line([(-2.0, -1.0)]) + shuttle[..90] + line([(2.0, 1.0)])))
}
