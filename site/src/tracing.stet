// The marks that each move leaves on the ice.
import math { pi }
import random
import ./arc { Arc }
import ./moves { Move }
import ./track { Track }
import ./vector { Vector }

// A groove is cut by the rim that she's on, and a hairline by the other rim, when the blade is so
// nearly flat that both touch. A scrape is left by a blade that slides sideways, and throws up
// snow.
pub type Grain = groove | hairline | scrape | snow

// One line in the ice, `width` meters wide. It's cut as she skates from `from` meters to `to`.
pub data Cut { arc: Arc, grain: Grain, width: F64, from: F64, to: F64 }

// All that one move leaves. It begins after `start` meters, and its number is written at `label`.
pub data Mark { move: Move, start: F64, label: Vector, cuts: List<Cut> }

const flat_radius = 9.0
const label_gap = 0.55

// At most this many meters on either side of a point belong to its turn.
const turn_mark_reach = 0.35

pub fn marks_of(track: Track, listed: [Move]) -> List<Mark> {
  claim result.size == listed.size
  claim every i, mark in result { mark.move == listed[i] }

  listed.map(move => match move.action {
    :push => push_mark(track, move)
    :glide => glide_mark(track, move)
    :turn(_) => turn_mark(track, move)
  })
}

// The pushing blade leaves a slash that fans out to its own side of the line.
fn push_mark(track: Track, move: Move) -> Mark {
  curve = track.routine.strides[move.stride].leg.arc
  side = if move.edge.travel == :forward { move.edge.foot.other() } else { move.edge.foot }
  outward = Vector.toward(curve.heading).turned_left() * side.sign
  slash = Arc {
    start: curve.start + outward * 0.09,
    heading: curve.heading + 0.3 * side.sign,
    bend: side,
    radius: 0.9,
    length: 0.6,
  }

  start = track.starts[move.stride]
  scrape = Cut {
    arc: slash,
    grain: :scrape,
    width: 0.06,
    from: start,
    to: min(start + 0.6, track.length),
  }

  spray = snow(slash.end(), slash.end_heading(), scrape.to, 6)
  Mark { move, start, label: slash.end() + outward * label_gap * 0.8, cuts: [scrape] + spray }
}

fn glide_mark(track: Track, move: Move) -> Mark {
  strides = track.routine.strides
  var cuts = List<Cut>()
  for i in move.stride..strides.size {
    if strides[i].edge != move.edge { break }
    cuts.append(blade_cuts(strides[i].leg.arc, track.starts[i]))
  }

  first = cuts[0]
  (middle, along) = track.locate((first.from + cuts[cuts.size - 1].to) / 2.0)
  label = middle.leg.arc.point_at(along) - middle.leg.arc.inward_at(along) * label_gap

  // A push takes the first half of its stride.
  start = if strides[move.stride].has_push {
    (first.from + first.to) / 2.0
  } else {
    opening_of(track, move.stride)
  }

  Mark { move, start, label, cuts }
}

// A tighter curve is a deeper edge, which cuts a wider groove.
fn blade_cuts(curve: Arc, from: F64) -> List<Cut> {
  width = 0.03 + 0.045 / (1.0 + curve.radius / 2.0)
  groove = Cut { arc: curve, grain: :groove, width, from, to: from + curve.length }
  if curve.radius < flat_radius { return [groove] }
  beside = Arc { ..curve, start: curve.start - curve.inward_at(0.0) * 0.07 }
  [groove, Cut { ..groove, arc: beside, grain: :hairline, width: 0.015 }]
}

// The blade skids as it swivels, and throws snow on past the point.
fn turn_mark(track: Track, move: Move) -> Mark {
  stride = track.routine.strides[move.stride]
  curve = stride.leg.arc
  (point, skid) =
    (track.starts[move.stride] + curve.length, min(turn_mark_reach, curve.length / 4.0))
  skidded = curve.part(curve.length - skid, skid)
  scrape = Cut { arc: skidded, grain: :scrape, width: 0.13, from: point - skid, to: point }
  label = curve.end() + Vector.toward(curve.end_heading()) * label_gap * 1.3
  cuts = [scrape] + snow(curve.end(), curve.end_heading(), point, 16)
  Mark { move, start: scrape.from, label, cuts }
}

// Where a stride's edge begins, which is once any turn before it is over. The stride out of a turn
// is short and has no push, so the turn may take most of it.
fn opening_of(track: Track, i: Size) -> F64 {
  strides = track.routine.strides
  follows_turn = i > 0 and strides[i - 1].leg.corner is not none
  turning = if follows_turn { min(turn_mark_reach, 0.7 * strides[i].leg.arc.length) } else { 0.0 }
  track.starts[i] + turning
}

// The flecks are seeded by their moment, so that a stroke always leaves the same tracing.
fn snow(source: Vector, heading: F64, moment: F64, flecks: Size) -> List<Cut> {
  var rng = random.new((moment * 1000.0).to_int_clamped())
  List.filled_by(flecks, _ => {
    angle = heading + (rng.float() - 0.5) * pi * 0.7
    start = source + Vector.toward(angle) * (0.06 + 0.4 * rng.float() * rng.float())
    fleck = Arc {
      start,
      heading: angle,
      bend: :left,
      radius: 1.0,
      length: 0.01 + 0.05 * rng.float(),
    }

    Cut { arc: fleck, grain: :snow, width: 0.022, from: moment - 0.01, to: moment }
  })
}

// How many meters of this cut are in the ice once she has skated `distance`.
pub fn Cut.length_by(self, distance: F64) -> F64 {
  if distance <= @from { return 0.0 }
  if distance >= @to { return @arc.length }
  @arc.length * (distance - @from) / (@to - @from)
}
