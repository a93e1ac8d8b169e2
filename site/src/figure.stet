// All that's worked out from one stroke.
import ./course
import ./moves { Move }
import ./routine { Routine }
import ./runs
import ./speed { Ice }
import ./stroke { Stroke }
import ./tracing { Mark }
import ./track { Track }

// A stroke of fewer meters than this is a tap or a slip.
pub const shortest = 1.5

// The list of moves and the tracing are both drawn from `marks`.
pub type Figure { pub readonly track: Track, pub readonly marks: List<Mark> }
  // Each of the routine's moves has one mark, in the same order.
  claim @marks.size == moves.list_moves(@track.routine.strides).size
  claim every i, mark in @marks { mark.move == moves.list_moves(@track.routine.strides)[i] }
  // The row after a turn is the edge that she leaves it on, so the list never ends with a turn.
  claim every i in 1..@marks.size {
    (before, after) = (@marks[i - 1].move, @marks[i].move)
    before.action is not :turn(_) or is_exit_of(before, after)
  }
  claim if @marks.last() is some(last) { last.move.action is not :turn(_) }

pub fn compose(drawn: Stroke, ice: Ice) -> Figure? {
  claim (result is none) == (drawn.length < shortest)

  // What she skates is this stroke's own legs, on this ice.
  claim if result is some(figure) {
    (strides, legs) = (figure.track.routine.strides, course.legs_along(drawn.points))
    strides.size == legs.size and every i, stride in strides {
      identical(stride.leg, legs[i]) and stride.drag == speed.drag_of(legs[i], ice)
    }
  }

  // She switches between forward and backward where one run meets the next, and nowhere else.
  claim if result is some(figure) {
    strides = figure.track.routine.strides
    every i in 1..strides.size {
      (before, after) = (strides[i - 1], strides[i])
      after.leg.run
        == before.leg.run + (if after.edge.travel == before.edge.travel { 0 } else { 1 })
    }
  }

  // The list has one turn for each sharp point that was found.
  claim if result is some(figure) {
    figure.marks.count(mark => mark.move.action is :turn(_))
      == max(runs.split(drawn.points).size - 1, 0)
  }

  if drawn.length < shortest { return none }
  laid_out = Track(Routine(course.legs_along(drawn.points), ice))
  marks = tracing.marks_of(laid_out, moves.list_moves(laid_out.routine.strides))
  Figure { track: laid_out, marks }
}

// On any two ices she skates the same arcs, facing the same way, and has the same turns.
pub proof fn ice_keeps_her_line(drawn: Stroke, ice: Ice, other_ice: Ice) {
  claim if compose(drawn, ice) is some(figure) and compose(drawn, other_ice) is some(other) {
    routine.are_on_one_line(figure.track.routine.strides, other.track.routine.strides)
      and figure.marks.all(mark => mark.move.action is not :turn(_) or has_turn(other, mark.move))
  }

  if compose(drawn, ice) is some(figure) and compose(drawn, other_ice) is some(other) {
    (first, second) = (figure.track.routine, other.track.routine)
    routine.legs_settle_the_line(first, second, first.strides.size)
    prove every mark in figure.marks {
      mark.move.action is not :turn(_) or has_turn(other, mark.move)
    } by {
      if mark.move.action is :turn(_) {
        moves.lists_the_same_turn(first.strides, second.strides, mark.move)
      }
    }
  }
}

spec fn has_turn(figure: Figure, turn: Move) -> Bool {
  figure.marks.any(mark => mark.move.action == turn.action and mark.move.stride == turn.stride)
}

spec fn is_exit_of(turn: Move, next: Move) -> Bool {
  next.action == :glide
    and next.stride == turn.stride + 1
    and next.edge.foot == turn.edge.foot
    and next.edge.travel != turn.edge.travel
    // In the rule book, a three turn or a bracket changes the rim, and a rocker or a counter keeps
    // it.
    and (next.edge.rim != turn.edge.rim) == (turn.action is :turn(:three) | :turn(:bracket))
}

// The position of the move that she's making after `distance` meters.
pub fn Figure.move_at(self, distance: F64) -> Int {
  @marks.find_last_where(mark => mark.start <= distance) else 0
}

pub fn Figure.summary(self) -> Text {
  edges = @marks.count(mark => mark.move.action == :glide).with_noun("edge", "edges")
  turns = @marks.count(mark => mark.move.action is :turn(_)).with_noun("turn", "turns")
  pushes = @marks.count(mark => mark.move.action == :push).with_noun("push", "pushes")
  "{@track.length.to_fixed(0)} m · {edges} · {turns} · {pushes}"
}

// The summary, and then a line for each row of the list.
pub fn Figure.lines(self) -> List<Text> {
  claim result.size == @marks.size + 1

  rows = List.filled_by(@marks.size, i => "{i + 1}. {@marks[i].move.title()}, {@detail(@marks[i])}")
  [@summary()] + rows
}

// A few words to go under a move's title.
pub fn Figure.detail(self, mark: Mark) -> Text {
  match mark.move.action {
    :push => {
      arrival = @track.routine.strides[mark.move.stride].arrival
      if arrival == 0 {
        "from rest"
      } else {
        "slowed to {speed.meters_per_second(arrival).to_fixed(1)} m/s"
      }
    }
    :glide => {
      meters = mark.cuts.filter(cut => cut.grain == :groove).sum(cut => cut.arc.length)
      way = if mark.move.edge.bend() == :left { "counterclockwise" } else { "clockwise" }
      "{meters.to_fixed(1)} m, {way}"
    }
    :turn(_) => "on the {mark.move.edge.foot.name} foot"
  }
}
