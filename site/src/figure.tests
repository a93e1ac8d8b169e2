import ./figure_helpers { figure_of, skated }
import ./lettering
import ./motion
import ./shapes { along_the_boards, circle, humps, jumping, line, scribble }
import ./rink

test "a tap is no figure" {
  expect compose(Stroke.through(line([(0.0, 0.0), (1.0, 0.0)])), :worn) is none
}

test "two humps are summed up and described" {
  figure = skated(humps(), ice: :fresh)
  expect figure.summary() == "19 m · 2 edges · 1 turn · 1 push"
  expect figure.marks.map(mark => figure.detail(mark))
    == ["from rest", "9.4 m, clockwise", "on the right foot", "9.4 m, clockwise"]
}

test "slower ice takes more pushes round the same circle" {
  (ice, pushes) = each((Ice.fresh, 1), (Ice.worn, 2), (Ice.pond, 4))
  expect skated(circle(5.0), ice: ice).track.pushes.size == pushes
}

// The marks come one after another, their grooves are the whole course with nothing twice, and the
// skater is on the listed edge as each one is cut.
fn expect_faithful(figure: Figure) {
  grooves = figure.marks.flat_map(mark => mark.cuts.filter(cut => cut.grain == :groove))
  expect grooves.map(cut => cut.arc) == figure.track.routine.strides.map(stride => stride.leg.arc)
  for i, mark in figure.marks {
    expect figure.move_at(mark.start) == i
    expect motion.pose_at(figure.track, mark.start).edge == mark.move.edge
    expect not mark.cuts.is_empty()
    expect mark.cuts.all(cut => cut.length_by(0.0) == 0.0)
    expect mark.cuts.all(cut => cut.length_by(figure.track.length) == cut.arc.length)
  }

  // A push's slash begins beside her blade, and a turn's scrape ends at its point.
  for mark in figure.marks {
    curve = figure.track.routine.strides[mark.move.stride].leg.arc
    scrapes = mark.cuts.filter(cut => cut.grain == :scrape).map(cut => cut.arc)
    match mark.move.action {
      :push => expect scrapes.size == 1 and scrapes[0].start.distance(curve.start) < 0.1
      :turn(_) => expect scrapes.size == 1 and scrapes[0].end().distance(curve.end()) < 1e-6
      :glide => expect scrapes.is_empty() and mark.cuts[0].arc == curve
    }
  }

  for cut in grooves {
    middle = cut.arc.point_at(cut.arc.length / 2.0)
    expect rink.keep_inside(middle).distance(middle) < 0.9
  }
}

test "the tracing is the listed moves, in order, and stays on the ice" (seed: u16, ice: Ice) {
  expect_faithful(figure_of(scribble(seed), ice: ice))
}

test "the tracing of a pointer that jumps about, near or far, is the listed moves" (
  jumps: [(i8, i8); 12],
) {
  set_time_limit(120s)
  scale = each(0.004, 0.02, 0.2)
  drawn = jumping(jumps, scale)
  figure = compose(drawn, :worn) else return
  expect_faithful(figure)
  expect figure.track.length < drawn.length * 1.2 + 1.0
}

test "a twitch that comes back to where it began still gives each move its own moment" {
  twitch = [(0.4, 0.0), (0.0, 0.0), (0.4, 0.0), (0.0, 0.2), (0.2, 0.0), (0.0, 0.0)]
  expect_faithful(skated(line(twitch)))
}

// Her grooves, and each turn's title and marks.
fn line_of(figure: Figure) -> (List<tracing.Cut>, List<(Text, List<tracing.Cut>)>) {
  grooves = figure.marks.flat_map(mark => mark.cuts.filter(cut => cut.grain == :groove))
  turns = figure.marks.filter(mark => mark.move.action is :turn(_))
  (grooves, turns.map(mark => (mark.move.title(), mark.cuts)))
}

fn expect_one_line(drawn: Stroke) {
  on_worn = line_of(figure_of(drawn))
  for ice in [Ice.fresh, Ice.pond] {
    figure = figure_of(drawn, ice: ice)
    expect line_of(figure) == on_worn
    expect_faithful(figure)
  }
}

test "the ice never changes a scribble's line" (seed: u16) {
  set_time_limit(120s)
  expect_one_line(scribble(seed))
}

test "the ice never changes a name's line, or the longest stroke's" {
  set_time_limit(120s)
  expect_one_line(each(lettering.write("Emma"), lettering.write("Dorothy"), along_the_boards(1)))
}
