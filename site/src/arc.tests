import math { pi }

test "an arc to a point straight to the left is half a circle" {
  half = Arc.through(Vector {}, 0.0, Vector { y: 4.0 })
  expect half.bend == :left and half.radius.is_near(2.0, 1e-9)
  expect half.length.is_near(2.0 * pi, 1e-9)
  expect half.center().distance(Vector { y: 2.0 }) < 1e-9
  expect half.point_at(pi).distance(Vector { x: 2.0, y: 2.0 }) < 1e-9
}

test "an arc to the right runs clockwise" {
  quarter = Arc.through(Vector {}, 0.0, Vector { x: 3.0, y: -3.0 })
  expect quarter.bend == :right and quarter.end_heading().is_near(-pi / 2.0, 1e-9)
  expect quarter.end().distance(Vector { x: 3.0, y: -3.0 }) < 1e-9
}

test "a straight line becomes a very shallow arc" {
  shallow = Arc.through(Vector {}, 0.0, Vector { x: 5.0 })
  expect shallow.radius == widest_radius and shallow.end().distance(Vector { x: 5.0 }) < 0.07
}

test "an arc to its own start has no length" {
  expect Arc.through(Vector {}, 1.0, Vector {}).length == 0.0
}
