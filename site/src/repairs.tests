import ./shapes { circle, line }

test "a spur at either end of a run is cut across, and the ends stay where they are" {
  spurred = runs.resampled(line([(0.0, 0.0), (-0.3, 0.0), (4.0, 0.0), (3.8, 0.0)]))
  run = without_spurs(spurred)
  expect run.first() == spurred.first() and run.last() == spurred.last()
  expect spurred.any(point => point.x < -0.25) and run.all(point => point.x > -0.01)
  expect spurred.any(point => point.x > 3.95) and run.all(point => point.x < 3.85)
}

test "a round run has no spur" {
  round = runs.split(circle(each(0.3, 0.5, 2.0)))[0]
  expect without_spurs(round) == round
}
