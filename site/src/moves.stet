// Reads a routine as a list of moves.
import ./edge { Edge, Side }
import ./routine { Stride }

pub table Turn | label: Str {
  three        | "Three turn"
  bracket      | "Bracket"
  rocker       | "Rocker"
  counter      | "Counter"
}

// A turn on one foot is named by whether its point is aimed into the circle that she was on, and by
// whether she leaves it on the same bend.
table turn_named(points_inward: Bool, keeps_bend: Bool) -> Turn {
  true  | true  => :three
  false | true  => :bracket
  true  | false => :rocker
  false | false => :counter
}

pub type Action = push | glide | turn(Turn)

// `stride` is the position of the stride that the move begins in, and `edge` is that stride's.
pub data Move { action: Action, stride: Size, edge: Edge }

pub fn list_moves(strides: [Stride]) -> List<Move> {
  // Nothing is listed that doesn't happen.
  claim every move in result { happens(move, strides) }

  // The moves are in the order that they're skated, and none is there twice.
  claim every i in 1..result.size { rank(result[i - 1]) < rank(result[i]) }

  // No edge is left out: each stride goes on with the edge before it, or has a row for its own.
  claim every i in 0..strides.size { is_edge_listed(result, strides, i) }

  // No push or turn is left out.
  claim result.count(move => move.action == :push) == strides.count(stride => stride.has_push)
  claim result.count(move => move.action is :turn(_))
    == strides.count(stride => stride.leg.corner is not none)
  claim every i in 0..strides.size { is_turn_listed(result, strides, i) }

  // Whatever follows a turn is the next stride's edge, unless she pushes there or keeps her edge.
  claim every i in 1..result.size { comes_next(result[i - 1], result[i], strides) }
  claim if result.last() is some(last) and last.action is :turn(_) {
    last.stride + 1 == strides.size or strides[last.stride + 1].edge == last.edge
  }

  var moves = List<Move>()
  for i, stride in strides {
    invariant moves.count(move => move.action == :push) == strides[..i].count(done => done.has_push)
    invariant moves.count(move => move.action is :turn(_))
      == strides[..i].count(done => done.leg.corner is not none)
    invariant every j in 1..moves.size { comes_next(moves[j - 1], moves[j], strides) }
    invariant if moves.last() is some(last) and last.action is :turn(_) {
      last.stride + 1 == i or (last.stride + 1 < i and strides[last.stride + 1].edge == last.edge)
    }

    if stride.has_push {
      moves.push(Move { action: :push, stride: i, edge: stride.edge })
    }

    if begins_edge(strides, i) {
      moves.push(Move { action: :glide, stride: i, edge: stride.edge })
    }

    if stride.leg.corner is some(corner) {
      bend = stride.leg.arc.bend
      turn = turn_named(corner != bend, strides.get(i + 1)?.leg.arc.bend == bend)
      moves.push(Move { action: :turn(turn), stride: i, edge: stride.edge })
    }
  }

  moves
}

// A turn's place and name depend on the legs alone.
pub proof fn lists_the_same_turn(strides: [Stride], others: [Stride], turn: Move) {
  require routine.are_on_one_line(strides, others)
  require list_moves(strides).has(turn) and turn.action is :turn(_)
  claim list_moves(others).any(move => move.action == turn.action and move.stride == turn.stride)

  prove happens(turn, strides)
  prove is_turn_listed(list_moves(others), others, turn.stride)
}

pub fn begins_edge(strides: [Stride], i: Size) -> Bool {
  i == 0 or strides[i].edge != strides[i - 1].edge
}

spec fn is_edge_listed(listed: [Move], strides: [Stride], i: Int) -> Bool {
  edge = strides[i].edge
  (i > 0 and strides[i - 1].edge == edge)
    or listed.any(move => move.action == :glide and move.stride == i and move.edge == edge)
}

spec fn is_turn_listed(listed: [Move], strides: [Stride], i: Int) -> Bool {
  strides[i].leg.corner is none or listed.any(move => move.action is :turn(_) and move.stride == i)
}

spec fn happens(move: Move, strides: [Stride]) -> Bool {
  stride = strides.get(move.stride) else return false
  move.edge == stride.edge and match move.action {
    :push => stride.has_push
    :glide => move.stride == 0 or strides[move.stride - 1].edge != move.edge
    :turn(turn) => is_named_rightly(turn, stride, strides.get(move.stride + 1))
  }
}

// The path breaks away from her bend at a point that faces into her circle.
spec fn is_named_rightly(turn: Turn, entry: Stride, exit: Stride?) -> Bool {
  corner = entry.leg.corner else return false
  (turn is :three | :rocker) == (corner != entry.leg.arc.bend)
    and (turn is :three | :bracket) == (exit?.leg.arc.bend == entry.leg.arc.bend)
}

spec fn comes_next(move: Move, next: Move, strides: [Stride]) -> Bool {
  exit = strides.get(move.stride + 1) else return true
  move.action is not :turn(_)
    or exit.has_push
    or exit.edge == move.edge
    or (next.action == :glide and next.stride == move.stride + 1)
}

// Within a stride she pushes, then glides, and then turns.
spec fn rank(move: Move) -> Int {
  3 * move.stride + match move.action {
    :push => 0
    :glide => 1
    :turn(_) => 2
  }
}

pub fn Move.title(self) -> Text {
  match @action {
    :push => "Push from the {@edge.foot.other().name} foot"
    :glide => @edge.words()
    :turn(turn) => "{turn.label} to {@edge.travel.reversed().name}"
  }
}
