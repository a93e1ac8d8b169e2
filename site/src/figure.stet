// All that's worked out from one stroke.
import ./course
import ./moves { Move }
import ./routine { Routine }
import ./speed { Ice }
import ./stroke { Stroke }
import ./tracing { Mark }
import ./track { Track }

// A stroke of fewer meters than this is a tap or a slip.
pub const shortest = 1.5

// The list of moves and the tracing are both drawn from `marks`.
pub type Figure { pub readonly track: Track, pub readonly marks: List<Mark> }

pub fn compose(drawn: Stroke, ice: Ice) -> Figure? {
  claim (result is none) == (drawn.length < shortest)

  // Each of the routine's moves has one mark, in the same order.
  claim if result is some(figure) {
    listed = moves.list_moves(figure.track.routine.strides)
    figure.marks.size == listed.size and every i, mark in figure.marks { mark.move == listed[i] }
  }

  // The row after a turn is the edge that she leaves it on.
  claim if result is some(figure) {
    every i in 1..figure.marks.size {
      (before, after) = (figure.marks[i - 1].move, figure.marks[i].move)
      before.action is not :turn(_) or is_exit_of(before, after)
    }
  }

  if drawn.length < shortest { return none }
  laid_out = Track(Routine(course.legs_along(drawn.points), ice))
  marks = tracing.marks_of(laid_out, moves.list_moves(laid_out.routine.strides))
  Figure { track: laid_out, marks }
}

spec fn is_exit_of(turn: Move, next: Move) -> Bool {
  next.action == :glide
    and next.stride == turn.stride + 1
    and next.edge.foot == turn.edge.foot
    and next.edge.travel != turn.edge.travel
}

// The position of the move that she's making after `distance` meters.
pub fn Figure.move_at(self, distance: F64) -> Int {
  @marks.find_last_where(mark => mark.start <= distance) else 0
}

pub fn Figure.summary(self) -> Text {
  edges = @marks.count(mark => mark.move.action == :glide).with_noun("edge", "edges")
  turns = @marks.count(mark => mark.move.action is :turn(_)).with_noun("turn", "turns")
  pushes = @marks.count(mark => mark.move.action == :push).with_noun("push", "pushes")
  "{@track.length.to_fixed(0)} m · {edges} · {turns} · {pushes}"
}

// A few words to go under a move's title.
pub fn Figure.detail(self, mark: Mark) -> Text {
  match mark.move.action {
    :push => {
      arrival = @track.routine.strides[mark.move.stride].arrival
      if arrival == 0 {
        "from rest"
      } else {
        "slowed to {speed.meters_per_second(arrival).to_fixed(1)} m/s"
      }
    }
    :glide => {
      meters = mark.cuts.filter(cut => cut.grain == :groove).sum(cut => cut.arc.length)
      way = if mark.move.edge.bend() == :left { "counterclockwise" } else { "clockwise" }
      "{meters.to_fixed(1)} m, {way}"
    }
    :turn(_) => "on the {mark.move.edge.foot.name} foot"
  }
}
