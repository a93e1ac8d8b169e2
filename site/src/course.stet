// The path that the skater will follow, in short legs.
import math { pi }
import ./arc { Arc }
import ./edge { Side }
import ./fit
import ./runs
import ./vector { Vector, turn_between }

// She can push only at the start of a leg, so no leg is longer than this many meters.
const longest_leg = 1.5

// She stays on her foot for this many meters past a sharp point.
const exit_length = 0.5

// Cutting a leg leaves no piece shorter than this, so that no move is over as it begins.
const shortest_leg = fit.shortest_arc / 2.0

// If a point's two sides lie within this angle of each other, they don't show which way it faces.
const narrowest_point = 20.0.to_radians()

// `run` is the position of the run that the leg is fitted to. If the leg ends at a sharp point,
// `corner` is the side that the path breaks away to. If she's still coming out of a turn at its
// end, `exit_left` is how many more meters that takes.
pub data Leg { arc: Arc, run: Int = 0, corner: Side? = none, exit_left: F64 = 0.0 }

// A push changes her foot, so she can't make one until a turn is over.
pub fn Leg.allows_push_after(self) -> Bool { @corner is none and @exit_left == 0.0 }

// She's never far from a place where she may push. No leg is long, and after a sharp point there's
// such a place within 0.6 meters and before the next. The small extras allow for rounding.
pub spec fn has_places_to_push(legs: [Leg]) -> Bool {
  legs.all(leg => 0.0 <= leg.arc.length <= 1.501 and 0.0 <= leg.exit_left <= 0.5)
    and every i in 1..legs.size {
      if legs[i - 1].allows_push_after() {
        legs[i].exit_left == 0.0
      } else {
        is_exit(legs[i], legs[i - 1].held())
      }
    }
}

// The most meters past this leg that she has to stay on her foot.
pub spec fn Leg.held(self) -> F64 {
  if @corner is none { @exit_left } else { 0.5 }
}

// An exit's last leg may run on past the `held` meters by twice `shortest_leg`, since neither side
// of a cut may be shorter than that. That's 0.1, and 0.101 allows for rounding. The comment on
// `speed.Ice` says what depends on it.
spec fn is_exit(leg: Leg, held: F64) -> Bool {
  leg.corner is none
    and if leg.exit_left == 0.0 {
      leg.arc.length <= held + 0.101
    } else {
      leg.arc.length >= 0.05 and leg.arc.length + leg.exit_left <= held + 1e-9
    }
}

pub fn legs_along(line: [Vector]) -> List<Leg> {
  claim has_places_to_push(result)
  claim if result.first() is some(first) { first.exit_left == 0.0 }

  // The legs take every run in order, with a corner where one meets the next and nowhere else.
  spec run_count = runs.split(line).size
  claim result.is_empty() == (run_count == 0)
  claim if result.first() is some(first) { first.run == 0 }
  claim if result.last() is some(last) { last.run == run_count - 1 and last.corner is none }
  claim every i in 1..result.size {
    result[i].run == result[i - 1].run + (if result[i - 1].corner is none { 0 } else { 1 })
  }

  claim result.count(leg => leg.corner is not none) == max(run_count - 1, 0)

  drawn_runs = runs.split(line)
  var legs = List<Leg>()
  for i, drawn in drawn_runs {
    invariant legs.count(leg => leg.corner is not none) == min(i, max(drawn_runs.size - 1, 0))
    invariant if legs.last() is some(last) {
      last.run == i - 1
        and last.exit_left == 0.0
        and (last.corner is none) == (i == drawn_runs.size)
    } else {
      i == 0
    }

    // A shallow arc ends a little beside its target, so each run starts where the last one ended.
    start = legs.last()?.arc.end() else drawn[0]
    legs.append(legs_on(drawn_runs, i, start))
  }

  legs
}

fn legs_on(drawn_runs: [List<Vector>], run: Size, start: Vector) -> List<Leg> {
  claim not result.is_empty()
  claim has_places_to_push(result) and result[result.size - 1].exit_left == 0.0
  claim if run == 0 { result[0].exit_left == 0.0 } else { is_exit(result[0], 0.5) }
  claim every i, leg in result {
    leg.run == run
      and (leg.corner is not none) == (i == result.size - 1 and run + 1 < drawn_runs.size)
  }

  claim result.count(leg => leg.corner is not none)
    == (if run + 1 < drawn_runs.size { 1 } else { 0 })

  var points = copy drawn_runs[run]
  points[0] = start
  (starts_sharp, ends_sharp) = (run > 0, run + 1 < drawn_runs.size)
  arcs = fit.arcs_along(points, starts_sharp: starts_sharp, ends_sharp: ends_sharp)
  pieces = arcs.flat_map(in_pieces)
  var legs = if starts_sharp {
    out_of_turn(pieces, run)
  } else {
    pieces.map(piece => Leg { arc: piece, run })
  }

  edit last = legs[legs.size - 1]
  if ends_sharp {
    last.corner = corner_between(drawn_runs[run], drawn_runs[run + 1], last.arc.bend)
  }

  legs
}

// The side that the line breaks away to where two runs meet. She arrives on `bend`, and a point
// that's too narrow to tell is taken to face into that curve, as a 3's does.
fn corner_between(before: [Vector], after: [Vector], bend: Side) -> Side {
  from = before[max(before.size - 1 - runs.side_span, 0)]
  (point, to) = (after[0], after[min(runs.side_span, after.size - 1)])
  swing = turn_between((point - from).angle(), (to - point).angle())
  if pi - swing.abs() <= narrowest_point { return bend.other() }
  if swing >= 0.0 { :left } else { :right }
}

// The legs of a run that begins at a sharp point. One of them is cut where the turn's exit ends, so
// that she may push there. That's no further than halfway, so every run has a place to push.
fn out_of_turn(pieces: [Arc], run: Int) -> List<Leg> {
  proved require pieces.all(is_piece)
  claim every leg in result { leg.run == run and leg.corner is none }
  claim has_places_to_push(result)
  claim pieces.is_empty() or (ends_with_place_to_push(result) and is_exit(result[0], 0.5))
  claim result.is_empty() == pieces.is_empty()

  halfway = pieces.sum(piece => piece.length) / 2.0
  var to_go = if halfway < exit_length { max(halfway, shortest_leg) } else { exit_length }
  var legs = List<Leg>()
  for i, piece in pieces {
    invariant 0.0 <= to_go <= 0.5 and legs.size >= i
    invariant if legs.last() is some(last) { last.exit_left == to_go } else { to_go > 0.0 }
    invariant legs.all(leg => leg.run == run and leg.corner is none)
    invariant has_places_to_push(legs) and (legs.is_empty() or is_exit(legs[0], 0.5))
    invariant i == 0 or i < pieces.size or ends_with_place_to_push(legs)

    // Whatever rounding has done, the last piece is cut no later than its middle.
    is_last = i == pieces.size - 1
    cut = if is_last {
      min(max(to_go, shortest_leg), piece.length / 2.0)
    } else {
      max(to_go, shortest_leg)
    }

    if to_go > 0.0 and (is_last or piece.length - cut >= shortest_leg) {
      legs.push(Leg { arc: piece.part(0.0, cut), run })
      legs.push(Leg { arc: piece.part(cut, piece.length - cut), run })
      to_go = 0.0
    } else {
      to_go = max(to_go - piece.length, 0.0)
      legs.push(Leg { arc: piece, run, exit_left: to_go })
    }
  }

  legs
}

spec fn ends_with_place_to_push(legs: [Leg]) -> Bool {
  legs.size >= 2 and legs[legs.size - 2].exit_left == 0.0 and legs[legs.size - 1].exit_left == 0.0
}

spec fn is_piece(piece: Arc) -> Bool { 0.099 <= piece.length <= 1.5001 }

fn in_pieces(whole: Arc) -> List<Arc> {
  claim if fit.has_fair_length(whole) { result.all(is_piece) }

  count = (whole.length / longest_leg).ceil().to_int_clamped(1)
  length = whole.length / F64(count)
  List.filled_by(count, i => whole.part(length * F64(i), length))
}
