// The path that the skater will follow, in short legs.
import math { pi }
import ./arc { Arc }
import ./edge { Side }
import ./fit
import ./runs
import ./vector { Vector, turn_between }

// She can push only at the start of a leg, so no leg is longer than this many meters.
const longest_leg = 1.5

// She stays on her foot for this many meters past a sharp point.
const exit_length = 0.5

// Cutting a leg leaves no piece shorter than this, so that no move is over as it begins.
const shortest_leg = fit.shortest_arc / 2.0

// If a point's two sides lie within this angle of each other, they don't show which way it faces.
const narrowest_point = 20.0.to_radians()

// `run` is the position of the run that the leg is fitted to. If the leg ends at a sharp point,
// `corner` is the side that the path breaks away to. `ends_in_exit` is true if she's still coming
// out of a turn at its end.
pub data Leg { arc: Arc, run: Int = 0, corner: Side? = none, ends_in_exit: Bool = false }

// A push changes her foot, so she can't make one until a turn is over.
pub fn Leg.allows_push_after(self) -> Bool { @corner is none and not @ends_in_exit }

pub fn legs_along(line: [Vector]) -> List<Leg> {
  // The legs take every run in order, with a corner where one meets the next and nowhere else.
  spec run_count = runs.split(line).size
  claim result.is_empty() == (run_count == 0)
  claim if result.first() is some(first) { first.run == 0 }
  claim if result.last() is some(last) { last.run == run_count - 1 and last.corner is none }
  claim every i in 1..result.size {
    result[i].run == result[i - 1].run + (if result[i - 1].corner is none { 0 } else { 1 })
  }

  claim result.count(leg => leg.corner is not none) == max(run_count - 1, 0)

  drawn_runs = runs.split(line)
  var legs = List<Leg>()
  for i, drawn in drawn_runs {
    invariant legs.count(leg => leg.corner is not none) == min(i, max(drawn_runs.size - 1, 0))

    // A shallow arc ends a little beside its target, so each run starts where the last one ended.
    start = legs.last()?.arc.end() else drawn[0]
    legs.append(legs_on(drawn_runs, i, start))
  }

  legs
}

fn legs_on(drawn_runs: [List<Vector>], run: Size, start: Vector) -> List<Leg> {
  claim not result.is_empty()
  claim every i, leg in result {
    leg.run == run
      and (leg.corner is not none) == (i == result.size - 1 and run + 1 < drawn_runs.size)
  }

  claim result.count(leg => leg.corner is not none)
    == (if run + 1 < drawn_runs.size { 1 } else { 0 })

  var points = copy drawn_runs[run]
  points[0] = start
  (starts_sharp, ends_sharp) = (run > 0, run + 1 < drawn_runs.size)
  arcs = fit.arcs_along(points, starts_sharp: starts_sharp, ends_sharp: ends_sharp)
  pieces = arcs.flat_map(in_pieces)
  var legs = if starts_sharp {
    out_of_turn(pieces, run)
  } else {
    pieces.map(piece => Leg { arc: piece, run })
  }

  edit last = legs[legs.size - 1]
  if ends_sharp {
    last.corner = corner_between(drawn_runs[run], drawn_runs[run + 1], last.arc.bend)
  }

  legs
}

// The side that the line breaks away to where two runs meet. She arrives on `bend`, and a point
// that's too narrow to tell is taken to face into that curve, as a 3's does.
fn corner_between(before: [Vector], after: [Vector], bend: Side) -> Side {
  from = before[max(before.size - 1 - runs.side_span, 0)]
  (point, to) = (after[0], after[min(runs.side_span, after.size - 1)])
  swing = turn_between((point - from).angle(), (to - point).angle())
  if pi - swing.abs() <= narrowest_point { return bend.other() }
  if swing >= 0.0 { :left } else { :right }
}

// The legs of a run that begins at a sharp point. One of them is cut where the turn's exit ends, so
// that she may push there. That's no further than halfway, so every run has a place to push.
fn out_of_turn(pieces: [Arc], run: Int) -> List<Leg> {
  claim every leg in result { leg.run == run and leg.corner is none }

  var legs = List<Leg>(), to_go = min(exit_length, pieces.sum(piece => piece.length) / 2.0)
  for piece in pieces {
    cut = max(to_go, shortest_leg)
    if to_go > 0.0 and piece.length - cut >= shortest_leg {
      legs.push(Leg { arc: piece.part(0.0, cut), run })
      legs.push(Leg { arc: piece.part(cut, piece.length - cut), run })
    } else {
      legs.push(Leg { arc: piece, run, ends_in_exit: piece.length < to_go })
    }

    to_go -= piece.length
  }

  legs
}

fn in_pieces(whole: Arc) -> List<Arc> {
  count = (whole.length / longest_leg).ceil().to_int_clamped(1)
  length = whole.length / F64(count)
  List.filled_by(count, i => whole.part(length * F64(i), length))
}
