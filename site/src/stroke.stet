// What the person drew.
import ./rink
import ./vector { Vector }

// The fitting has to finish without a noticeable wait, which limits a stroke to this many meters.
pub const longest = 400.0

// A pointer that has moved less than this many meters is only trembling.
const shortest_step = 0.08

pub type Stroke { pub readonly points: List<Vector> = [], pub readonly length: F64 = 0.0 }
  claim @length <= longest

pub fn Stroke.new() -> Stroke { Stroke {} }

pub fn Stroke.through(points: [Vector]) -> Stroke {
  var stroke = Stroke()
  for point in points { stroke.extend(point) }
  stroke
}

pub fn Stroke.is_full(self) -> Bool { @length >= longest }

// Draws on to `target`, or as near to it as the boards and the stroke's limit allow.
pub fn Stroke.extend(edit self, target: Vector) {
  var point = to_centimeters(rink.keep_inside(target))
  if @points.last() is some(last) {
    step = last.distance(point)
    if step < shortest_step or @is_full() { return }
    if @length + step <= longest {
      @length += step
    } else {
      point = to_centimeters(last.mix(point, (longest - @length) / step))
      @length = longest
    }
  }

  @points.push(point)
}

// Whole centimeters can be written down and read back exactly. This rounds toward the center of the
// rink, so that a point stays inside, and its small bias leaves a whole centimeter as it is.
fn to_centimeters(point: Vector) -> Vector {
  scaled = point * 100.000001
  Vector { x: scaled.x.trunc() / 100.0, y: scaled.y.trunc() / 100.0 }
}
