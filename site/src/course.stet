// The path that the skater will follow, in short legs.
import ./arc { Arc }
import ./edge { Side }
import ./fit
import ./runs
import ./vector { Vector, turn_between }

// She can push only at the start of a leg, so no leg is longer than this many meters.
const longest_leg = 1.5

// If the leg ends at a sharp point, `corner` is the side that the path breaks away to.
pub data Leg { arc: Arc, corner: Side? = none }

pub fn legs_along(line: [Vector]) -> List<Leg> {
  var legs = List<Leg>()
  for drawn in take runs.split(line) {
    // A shallow arc ends a little beside its target, so each run starts where the last one ended.
    var run = drawn
    if legs.last() is some(last) { run[0] = last.arc.end() }
    arcs = fit.arcs_along(run).flat_map(in_pieces)
    if not legs.is_empty() {
      edit last = legs[legs.size - 1]
      swing = turn_between(last.arc.end_heading(), arcs[0].heading)
      last.corner = if swing >= 0.0 { :left } else { :right }
    }

    legs.append(arcs.map(piece => Leg { arc: piece }))
  }

  legs
}

fn in_pieces(whole: Arc) -> List<Arc> {
  count = (whole.length / longest_leg).ceil().to_int_clamped(1)
  length = whole.length / F64(count)
  List.filled_by(count, i => {
    along = length * F64(i)
    Arc { ..whole, start: whole.point_at(along), heading: whole.heading_at(along), length }
  })
}
