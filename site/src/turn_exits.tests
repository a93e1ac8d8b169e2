// How she skates out of a turn: on which foot, and when she may push again.
import ./figure { Figure, compose }
import ./figure_helpers { skated, titles, turns, written }
import ./motion
import ./shapes { humps, jumping, scribble, tight_zigzag }
import ./speed { Ice }
import ./track { Track }

fn expect_exit_edges(shown: Figure) {
  for i, mark in shown.marks {
    if mark.move.action is not :turn(_) { continue }
    exit = shown.marks[i + 1].move
    expect exit.action == :glide and exit.edge.foot == mark.move.edge.foot
    expect exit.edge.travel != mark.move.edge.travel
  }
}

test "each of Emma's six turns is followed by an edge on its own foot" {
  emma = written("Emma")
  expect turns(emma).size == 6
  expect_exit_edges(emma)
}

test "a 3 that leaves her slow at its point is still skated out of on the same foot" {
  three = skated(humps(radius: 4.75))
  expect turns(three) == ["Three turn to backward"]
  expect_exit_edges(three)
  turn = titles(three).find("Three turn to backward") else panic("there's no turn")
  (entry, exit) = (three.marks[turn - 1], three.marks[turn + 1])
  expect entry.move.action == :glide and entry.move.edge.foot == exit.move.edge.foot
  expect entry.move.edge.rim != exit.move.edge.rim
  expect exit.cuts.filter(cut => cut.grain == :groove).sum(cut => cut.arc.length) >= 0.5
}

test "a small 3 takes no second push" {
  expect titles(skated(humps(radius: 2.0))) == [
    "Push from the left foot",
    "Right forward outside",
    "Three turn to backward",
    "Right backward inside",
  ]
}

test "she keeps her foot and her speed through each turn of a tight zigzag" {
  ice = each(Ice.fresh, Ice.worn, Ice.pond)
  zigzag = skated(tight_zigzag(), ice: ice)
  expect turns(zigzag).size == 39
  expect_exit_edges(zigzag)

  // She pays in full for every leg, so it's her pushes that keep her going.
  expect zigzag.track.routine.strides.all(stride => stride.drag == speed.drag_of(stride.leg, ice))
  var distance = zigzag.track.starts[1]
  while distance <= zigzag.track.length {
    expect motion.pose_at(zigzag.track, distance).speed >= 2.0
    distance += 0.05
  }
}

// She stays on her foot for half a meter past each point, or halfway to the next point or the end.
fn exits(track: Track) -> List<(F64, F64)> {
  List.filled_by(track.pivots.size, i => {
    (point, next) = (track.pivots[i].at, track.pivots.get(i + 1)?.at else track.length)
    (point, point + min(0.5, (next - point) / 2.0))
  })
}

fn expect_held_exits(shown: Figure) {
  expect_exit_edges(shown)
  track = shown.track
  for (from, to) in exits(track) {
    foot = motion.pose_at(track, from - 1e-9).edge.foot
    for step in 0..=20 {
      distance = from + (to - from - 1e-9) * F64(step) / 20.0
      expect motion.pose_at(track, distance).edge.foot == foot
    }
  }
}

// She may push at the start of any stride that isn't in an exit, and one starts as each exit ends.
fn expect_no_early_push(track: Track) {
  (strides, held) = (track.routine.strides, exits(track))
  expect held.all(((_, to)) => track.starts.any(start => to - 1e-9 <= start <= to + 0.1))
  for i, stride in strides {
    if not stride.has_push { continue }
    var energy = stride.arrival - stride.drag
    for j in i + 1..strides.size {
      if not held.any(((from, to)) => from <= track.starts[j] < to - 1e-9) { break }
      energy -= strides[j].drag
    }

    expect speed.meters_per_second(max(energy, 0)) < 2.0
  }
}

test "she holds her foot out of every turn of a scribble, and makes no push that could wait" (
  seed: u16,
  ice: Ice,
) {
  set_time_limit(120s)
  scribbled = skated(scribble(seed).points, ice: ice)
  expect_held_exits(scribbled)
  expect_no_early_push(scribbled.track)
}

test "she holds her foot out of a jumping pointer's turns, and makes no push that could wait" (
  jumps: [(i8, i8); 12],
  ice: Ice,
) {
  set_time_limit(120s)
  scale = each(0.004, 0.02)
  drawn = jumping(jumps, scale)
  jumpy = compose(drawn, ice) else return
  expect_held_exits(jumpy)
  expect_no_early_push(jumpy.track)
}
