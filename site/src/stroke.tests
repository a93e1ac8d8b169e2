test "a stroke ignores a tremble, and stops short of the boards" {
  stroke = Stroke.through([Vector {}, Vector { y: 0.02 }, Vector { x: 40.0 }])
  expect stroke.points == [Vector {}, Vector { x: 14.1 }]
  expect stroke.length == 14.1
}

test "a full stroke takes no more points" {
  stroke = Stroke.through(List.filled_by(99, i => Vector { x: F64(i % 2) * 10.0 }))
  expect stroke.is_full() and stroke.points.size == 41
}

test "a last step that would pass 400 meters is cut short" {
  stroke =
    Stroke.through(List.filled_by(20, i => Vector { x: if i % 2 == 0 { -13.0 } else { 13.0 } }))
  expect stroke.length == 400.0 and stroke.points.size == 17
  expect stroke.points[16].distance(Vector { x: 3.0 }) < 0.02
}
