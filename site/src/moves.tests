import ./arc { Arc }
import ./course { Leg }
import ./routine { Routine }
import ./shapes { humps }
import ./vector { Vector }

fn titles(legs: [Leg]) -> List<Text> {
  list_moves(Routine(legs, :fresh).strides).map(move => move.title())
}

fn leg(bend: Side, corner: Side? = none) -> Leg {
  Leg { arc: Arc { start: Vector {}, heading: 0.0, bend, radius: 5.0, length: 1.0 }, corner }
}

test "a 3 on its side is a three turn" {
  expect titles(course.legs_along(humps())) == [
    "Push from the left foot",
    "Right forward outside",
    "Three turn to backward",
    "Right backward inside",
  ]
}

test "the four turns from a left forward outside edge end as the rule book says" {
  (corner, bend, turn, exit) = each(
    (Side.right, Side.left, "Three turn to backward", "Left backward inside"),
    (Side.left, Side.left, "Bracket to backward", "Left backward inside"),
    (Side.right, Side.right, "Rocker to backward", "Left backward outside"),
    (Side.left, Side.right, "Counter to backward", "Left backward outside"),
  )
  expect titles([leg(:left, corner: corner), leg(bend)])[2..] == [turn, exit]
}

test "arcs on one edge are one move, and a change of bend begins another" {
  expect titles([leg(:left), leg(:left), leg(:right)])
    == ["Push from the right foot", "Left forward outside", "Left forward inside"]
}
