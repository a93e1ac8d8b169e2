import math { tau }
import random
import ./runs

// One pixel of the narrowest phone is 10 by 11.4 cm.
test "a figure that was kept with a pause in it has no tip put back there" (seed: u16) {
  var rng = random.new(seed)
  pause = List.filled_by(rng.below(60), _ => Vector {
    x: 0.1 * F64(rng.below(3) - 1),
    y: 0.114 * F64(rng.below(3) - 1),
  })

  end = Vector.toward(tau * rng.float()) * 2.0
  points = runs.resampled([end * -1.0, Vector {}] + pause + [end])
  expect find(points) == peaks_of(points)
}
