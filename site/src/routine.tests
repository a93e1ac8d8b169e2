import ./arc { Arc }
import ./shapes { humps }
import ./vector { Vector }

// Each takes 450 on fresh ice, and 1,850 on a pond.
fn meter_legs(count: Size) -> List<Leg> {
  List.filled(count, Leg {
    arc: Arc { start: Vector {}, heading: 0.0, bend: :left, radius: 5.0, length: 1.0 },
  })
}

fn pushes(routine: Routine) -> List<Int> {
  List.filled_by(routine.strides.size, i => Int(i)).filter(i => routine.strides[i].has_push)
}

test "a push lasts 36 meters on fresh ice, and 8 on a pond" {
  expect pushes(Routine(meter_legs(80), :fresh)) == [0, 36, 72]
  expect pushes(Routine(meter_legs(24), :pond)) == [0, 8, 16]
}

test "a push puts her on the other foot's other edge" {
  strides = Routine(meter_legs(9), :pond).strides
  expect strides[7].edge.code() == "LFO" and strides[8].edge.code() == "RFI"
}

// On a pond seven legs and a turn leave her 1,800 to spare, and six leave her 3,650.
test "she pushes before a turn if she couldn't skate out of it, and otherwise after its exit" {
  (before_point, exit_legs, expected) = each((6, 1, [0, 7]), (7, 1, [0, 6]), (6, 2, [0, 5]))
  var legs = meter_legs(10)
  legs[before_point - 1].corner = :right
  legs[before_point].ends_in_exit = exit_legs > 1
  expect pushes(Routine(legs, :pond)) == expected
}

test "she takes one hump forward, and the next backward on the same foot" {
  strides = Routine(course.legs_along(humps()), :fresh).strides
  turn = strides.find_where(stride => stride.leg.corner is not none) else panic("there's no turn")
  expect strides[..turn + 1].all(stride => stride.edge.code() == "RFO")
  expect strides[turn + 1..].all(stride => stride.edge.code() == "RBI")
}

test "an empty course has no strides" { expect Routine([], :fresh).strides.is_empty() }
