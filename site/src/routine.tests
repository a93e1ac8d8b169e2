import ./arc { Arc }
import ./shapes { humps }
import ./vector { Vector }

// Each takes 450 on fresh ice, and 1,850 on a pond.
fn meter_legs(count: Size) -> List<Leg> {
  List.filled(count, Leg {
    arc: Arc { start: Vector {}, heading: 0.0, bend: :left, radius: 5.0, length: 1.0 },
  })
}

fn pushes(routine: Routine) -> List<Int> {
  List.filled_by(routine.strides.size, i => Int(i)).filter(i => routine.strides[i].has_push)
}

test "a push lasts 36 meters on fresh ice, and 8 on a pond" {
  expect pushes(Routine(meter_legs(80), :fresh)) == [0, 36, 72]
  expect pushes(Routine(meter_legs(24), :pond)) == [0, 8, 16]
}

test "a push puts her on the other foot's other edge" {
  strides = Routine(meter_legs(11), :pond).strides
  expect strides[7].edge.code() == "LFO" and strides[8].edge.code() == "RFI"
}

// On a pond 7.5 meters and a turn leave her 875 to spare, and a quarter of a meter takes 462.
test "she pushes before a turn if she couldn't skate out of it, and otherwise after its exit" {
  (first, second, expected) = each((0.25, 0.0, [0, 8]), (0.5, 0.0, [0, 6]), (0.25, 0.25, [0, 6]))
  var legs = meter_legs(12)
  legs[0].arc.length = 1.5
  legs[6].corner = :right
  legs[7].arc.length = first
  legs[7].exit_left = second
  if second > 0.0 { legs[8].arc.length = second }
  expect pushes(Routine(legs, :pond)) == expected
}

// Eight legs on a pond leave her 5,450, and a push is due. A nearly straight meter takes 1,801.
test "she coasts for at most 2.5 meters, and only if she'd still be moving at the end" {
  (length, radius, left, expected) = each(
    (1.5, 200.0, 948, [0]),
    (1.501, 200.0, 15_746, [0, 8]),
    (1.5, 0.3955, 1, [0]),
    (1.5, 0.395, 14_800, [0, 8]),
  )
  var legs = meter_legs(10)
  legs[8].arc.radius = 200.0
  legs[9].arc = Arc { ..legs[9].arc, length, radius: arc.Radius(radius) }
  routine = Routine(legs, :pond)
  expect pushes(routine) == expected and routine.strides[9].departure() == left
}

test "she takes one hump forward, and the next backward on the same foot" {
  strides = Routine(course.legs_along(humps()), :fresh).strides
  turn = strides.find_where(stride => stride.leg.corner is not none) else panic("there's no turn")
  expect strides[..turn + 1].all(stride => stride.edge.code() == "RFO")
  expect strides[turn + 1..].all(stride => stride.edge.code() == "RBI")
}

test "an empty course has no strides" { expect Routine([], :fresh).strides.is_empty() }
