// Lines that several files' tests draw.
import math { pi, tau }
import random
import ./arc { Arc }
import ./camera { Camera }
import ./stroke { Stroke }
import ./vector { Vector }

pub fn line(corners: [(F64, F64)]) -> List<Vector> { corners.map(((x, y)) => Vector { x, y }) }

// It runs counterclockwise round the center of the rink.
pub fn circle(radius: F64, laps: Int = 1) -> List<Vector> {
  List.filled_by(laps * 90 + 1, i => Vector.toward(tau * F64(i) / 90.0) * radius)
}

pub fn points_on(curve: Arc) -> List<Vector> {
  List.filled_by(31, i => curve.point_at(curve.length * F64(i) / 30.0))
}

// Two clockwise humps, as in the letter m or a 3 on its side, with a sharp point between them.
pub fn humps(radius: F64 = 3.0) -> List<Vector> {
  List.filled_by(61, i => {
    (center, step) = if i < 30 { (-radius, i) } else { (radius, i - 30) }
    Vector { x: center } + Vector.toward(tau * F64(30 - step) / 60.0) * radius
  })
}

// Its 39 points are less than a meter apart.
pub fn tight_zigzag() -> List<Vector> {
  List.filled_by(41, i => Vector { x: -6.0 + 0.3 * F64(i), y: 0.75 * F64(i % 2) })
}

// It goes back and forth across the rink, beginning at `from`, and each point is `rise` meters
// above the last. A level crossing takes 26 meters, so the 17th point fills a stroke.
pub fn crossings(points: Int, from: F64 = -13.0, rise: F64 = 0.0) -> List<Vector> {
  List.filled_by(points, i => Vector { x: if i % 2 == 0 { from } else { -from }, y: rise * F64(i) })
}

// A shaky, wandering line with loops and sharp points, which may run into the boards.
pub fn scribble(seed: u16) -> Stroke {
  var rng = random.new(seed), stroke = Stroke()
  var place = Vector {}, heading = 0.0, curl = 0.0
  for _ in 0..20 + rng.below(100) {
    curl = 0.85 * curl + 0.12 * rng.normal()
    heading += curl + (if rng.chance(0.05) { tau * rng.float() } else { 0.0 })
    place += Vector.toward(heading) * (0.1 + 0.4 * rng.float())
    stroke.extend(place + Vector { x: rng.normal(), y: rng.normal() } * 0.015)
  }

  stroke
}

// Eight strokes of a jerky hand. Half of them are short, and half turn nearly straight back.
pub fn jerks(seed: u16) -> Stroke {
  var rng = random.new(seed), stroke = Stroke.through([Vector {}])
  var place = Vector {}, heading = tau * rng.float()
  for _ in 0..8 {
    length = if rng.chance(0.5) { 0.1 + 0.5 * rng.float() } else { 1.0 + 2.0 * rng.float() }
    curl = 0.04 * rng.normal()
    for _ in 0..(length / 0.05).to_int_clamped(1) {
      heading += curl
      place += Vector.toward(heading) * 0.05
      stroke.extend(place)
    }

    heading += if rng.chance(0.5) { pi + 0.3 * rng.normal() } else { tau * rng.float() }
  }

  stroke
}

// A pointer that's only seen now and then. Each step of `jumps` is `scale` meters.
pub fn jumping(jumps: [(i8, i8)], scale: F64) -> Stroke {
  Stroke.through(jumps.map(((x, y)) => Vector { x: F64(x), y: F64(y) } * scale))
}

// It runs round the boards, with a wobble that takes it off them, until it's ended at 400 meters.
pub fn along_the_boards(seed: u16) -> Stroke {
  var rng = random.new(seed), stroke = Stroke(), angle = 0.0
  while not stroke.is_full() {
    angle += 0.03 * rng.float()
    stroke.extend(Vector { x: 17.0 * angle.cos(), y: (10.0 + (7.0 * angle).sin()) * angle.sin() })
  }

  stroke
}

// The rink is `width` pixels wide on it. Some screens report only whole pixels.
pub data Screen { width: F64, has_whole_pixels: Bool = true }

pub fn Screen.pixel_at(self, place: Vector) -> Vector {
  pixel = Camera {}.project(place) * (@width / camera.width)
  if @has_whole_pixels { Vector { x: pixel.x.round(), y: pixel.y.round() } } else { pixel }
}

// Where a line lands on the ice, if each of its points is reported as a whole pixel.
pub fn to_pixels(line: [Vector], width: F64) -> List<Vector> {
  line.map(
    place => Camera {}.place_under(Screen { width }.pixel_at(place) / (width / camera.width))
  )
}
