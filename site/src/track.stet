// A routine laid out by distance. A moment in a performance is the number of meters skated so far.
import math { pi }
import ./routine { Routine, Stride }
import ./vector { turn_between }

// A turn. Her blade has to swivel by `swivel` radians to come out of it the other way round.
pub data Pivot { at: F64, swivel: F64 }

pub type Track {
  pub readonly routine: Routine,
  pub readonly length: F64 = 0.0,
  pub readonly starts: List<F64> = [],  // Where each stride begins.
  pub readonly pushes: List<F64> = [],
  pub readonly pivots: List<Pivot> = [],
  pub readonly rises: List<F64> = [],  // Where she rises out of one lean to start another.
}

pub fn Track.new(take routine: Routine) -> Track {
  claim identical(result.routine, routine)

  var track = Track { routine }
  for i, stride in track.routine.strides {
    track.starts.push(track.length)
    if stride.has_push { track.pushes.push(track.length) }
    track.length += stride.leg.arc.length
    next = track.routine.strides.get(i + 1) else continue
    is_turn = next.edge.travel != stride.edge.travel
    if is_turn {
      track.pivots.push(Pivot { at: track.length, swivel: swivel_between(stride, next) })
    }

    if is_turn or next.leg.arc.bend != stride.leg.arc.bend { track.rises.push(track.length) }
  }

  track
}

fn swivel_between(before: Stride, after: Stride) -> F64 {
  turn_between(before.leg.arc.end_heading(), after.leg.arc.heading + pi)
}

// The stride that she's in after `distance` meters, and how far into it she is.
pub fn Track.locate(self, distance: F64) -> (Stride, F64) {
  i = max(@starts.partition_point(start => start <= distance) - 1, 0)
  stride = @routine.strides[i]
  (stride, min(max(distance - @starts[i], 0.0), stride.leg.arc.length))
}
