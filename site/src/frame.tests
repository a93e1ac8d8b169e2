import ./lettering
import ./shapes { along_the_boards, jumping, line, scribble }
import ./stroke { Stroke }

// All of it is 0.3 meters or more inside the frame, and little else is.
fn expect_framed(drawn: Stroke) {
  shown = figure.compose(drawn, :worn) else return
  Frame { eye, pixels_down } = around(shown)
  cuts = shown.marks.flat_map(mark => mark.cuts.map(cut => cut.arc))
  places = cuts.flat_map(arc => List.filled_by(31, i => arc.point_at(arc.length * F64(i) / 30.0)))
  her = body.body_in(motion.pose_at(shown.track, shown.track.length))
  ends = her.arms.map(arm => arm.end) + [her.bun, her.face, her.free.toe, her.skating.heel]
  spots = places.map(place => eye.project(place))
    + ends.map(joint => eye.project(joint.place, above: joint.height))
    + ends.map(joint => eye.project(joint.place, above: -0.8 * joint.height))

  (across, down) = (1200.0 / eye.scale(), F64(pixels_down) / 2.0 / eye.scale())
  (xs, ys) = (spots.map(spot => spot.x / eye.scale()), spots.map(spot => spot.y / eye.scale()))
  (left, right) = (xs.min() else 0.0, across - (xs.max() else across))
  (top, bottom) = (ys.min() else 0.0, down - (ys.max() else down))
  expect [left, right, top, bottom].all(gap => gap >= 0.3) and across > 7.999_999
  expect top < 1.0 and bottom < 1.0 and (left - right).abs() < 0.4
  expect left < 1.0 or across < 8.000_001 or pixels_down == 2_400
}

test "a scribble is framed closely, with nothing cut off" (seed: u16, jumps: [(i8, i8); 3]) {
  set_time_limit(120s)
  expect_framed(scribble(seed))
  expect_framed(jumping(jumps, 0.15))
}

test "a name, a lap of the boards, and a line that's tiny, flat or tall are framed closely" {
  set_time_limit(120s)
  expect_framed(lettering.write("Emma"))
  expect_framed(along_the_boards(1))
  for end in [(1.5, 0.0), (14.0, 0.0), (0.0, 9.0), (0.0, -9.0)] {
    expect_framed(Stroke.through(line([(0.0, 0.0), end])))
  }
}
