import math { tau }
import ./shapes { circle, humps, line }

test "a circle has no sharp point" { expect split(circle(each(0.5, 2.0, 8.0))).size == 1 }

test "a zigzag is cut once at each of its points" {
  runs = split(line([(0.0, 0.0), (2.0, 5.0), (4.0, 0.0), (6.0, 5.0)]))
  expect runs.size == 3
  expect runs[1][0].distance(Vector { x: 2.0, y: 5.0 }) <= spacing
  expect runs[2][0].distance(Vector { x: 4.0 }) <= spacing
  expect runs[0].last() == runs[1].first()
}

test "a corner counts once if it's sharp, wherever it falls between the points" {
  corner = Vector { x: 3.0 + F64(each(0..10)) / 100.0 }
  degrees = each(20.0, 55.0, 80.0, 90.0, 135.0, 179.0, 180.0, -100.0)
  runs = split([Vector {}, corner, corner + Vector.toward(degrees.to_radians()) * 2.0])
  expect runs.size == (if degrees.abs() < 60.0 { 1 } else { 2 })
}

test "a sharp point is found if it's half a meter from an end, or from the last one" {
  (far, degrees) = (3.0 + F64(each(0..10)) / 100.0, each(80.0, 135.0, 180.0))
  (back, near) = (Vector { x: -far }, Vector.toward(degrees.to_radians()) * 0.5)
  expect split([back, Vector {}, near]).size == 2 and split([near, Vector {}, back]).size == 2
  expect split([back, Vector {}, near, near + Vector { x: 3.0 }]).size == 3
}

test "two humps meet at one sharp point" { expect split(humps()).size == 2 }

test "a dot has no runs" {
  expect split([]).is_empty() and split([Vector {}]).is_empty()
  expect split([Vector {}, Vector {}]).is_empty()
}

test "a tight bend isn't sharp if it's round" {
  bend = circle(0.28)[..46]
  expect split([Vector { x: 0.28, y: -3.0 }] + bend + [Vector { x: -0.28, y: -3.0 }]).size == 1
}

// Its crests swing by less than 65°, and each has a bend the other way on both sides of it.
test "a ripple has no sharp point, whatever its wavelength" {
  (wavelength, height) = (F64(each(6..=30)) / 10.0, each(0.05, 0.1))
  ripple = List.filled_by(200, i => {
    x = 0.03 * F64(i)
    Vector { x, y: height * (tau * x / wavelength).sin() }
  })

  expect split(ripple).size == 1
}

test "a gentle zigzag has no sharp point, however close its corners are" {
  (length, degrees) = (F64(each(8..=24)) / 20.0, each(30.0, 45.0, 55.0))
  step = Vector.toward(degrees.to_radians() / 2.0) * length
  zigzag = List.filled_by(12, i => Vector { x: step.x * F64(i), y: step.y * F64(i % 2) })
  expect split(zigzag).size == 1
}
