import ./shapes { along_the_boards, crossings, jumping, scribble }

test "a stroke ignores a step under 8 cm, and stops short of the boards" {
  stroke = Stroke.through([Vector {}, Vector { y: 0.02 }, Vector { x: 40.0 }])
  expect stroke.points == [Vector {}, Vector { x: 14.1 }]
  expect stroke.length == 14.1
}

test "a full stroke takes no more points" {
  stroke = Stroke.through(List.filled_by(99, i => Vector { x: F64(i % 2) * 10.0 }))
  expect stroke.is_full() and stroke.points.size == 41
}

test "a last step that would pass 400 meters is cut short" {
  stroke = Stroke.through(crossings(20))
  expect stroke.length == 400.0 and stroke.points.size == 17
  expect stroke.points[16].distance(Vector { x: 3.0 }) < 0.02
}

fn expect_retraced(drawn: Stroke) {
  again = Stroke.retraced(drawn.spots()) else panic("it was refused")
  expect bits_of(again) == bits_of(drawn)
  expect again.length == drawn.length or (drawn.is_full() and again.length > 399.98)
}

// The sign of a zero can change an angle, and `==` wouldn't see it.
fn bits_of(drawn: Stroke) -> List<(u64, u64)> {
  drawn.points.map(point => (point.x.bits(), point.y.bits()))
}

test "a stroke is retraced exactly from its spots" (seed: u16, jumps: List<(i8, i8)>) {
  expect_retraced(scribble(seed))
  expect_retraced(along_the_boards(seed))
  for scale in [0.001, 0.02, 0.2] { expect_retraced(jumping(jumps, scale)) }
}

test "a stroke is retraced if its last step was cut to almost nothing, or rounded past the limit" {
  // Fifteen crossings take 390 meters, and the next step leaves up to 10 cm.
  for left in 0..=10 {
    for degrees in 0..360 by 5 {
      bend = Vector { x: 3.0 + F64(left) / 100.0, y: 0.01 }
      drawn =
        Stroke.through(crossings(16) + [bend, bend + Vector.toward(F64(degrees).to_radians())])
      expect drawn.is_full()
      expect_retraced(drawn)
    }
  }
}

test "every place that the boards stop a stroke at can be retraced" {
  for step in 0..20_000 {
    expect_retraced(Stroke.through([Vector.toward(F64(step) / 3_000.0) * 17.0]))
  }
}

fn can_retrace(corners: [(Int, Int)]) -> Bool {
  Stroke.retraced(corners.map(((x, y)) => Spot { x, y })) is not none
}

test "a line that couldn't have been drawn isn't retraced" {
  expect can_retrace([(0, 0), (1410, 0)]) and not can_retrace([(0, 0), (1411, 0)])
  expect can_retrace([(0, -860), (0, 0)]) and not can_retrace([(0, -861), (0, 0)])
  expect can_retrace([(0, 0), (1328, 696)]) and not can_retrace([(0, 0), (1329, 696)])
  expect can_retrace([(0, 0), (8, 0)]) and not can_retrace([(0, 0), (7, 0)])
  expect not can_retrace([(0, 0), (Int.max_value(), Int.min_value())])

  laps = List.filled_by(41, i => (i % 2 * 1000, 0))
  expect can_retrace(laps) and not can_retrace(laps + [(0, 0)])
  expect not can_retrace(laps[..40] + [(-2, 0)])
}
