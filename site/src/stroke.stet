// What the person drew.
import ./rink
import ./vector { Vector }

// The fitting has to finish without a noticeable wait, which limits a stroke to this many meters.
pub const longest = 400.0

// A stroke takes a new point only once the pointer is this many meters from its last. That limits
// how many points it has, and so how long its link is.
const shortest_step = 0.08

// Rounding the end of a stroke that's cut at its limit moves it by less than this many meters.
const cut_error = 0.015

// A point in whole centimeters, which can be written down and read back exactly.
pub data Spot { x: Int = 0, y: Int = 0 }

pub type Stroke { pub readonly points: List<Vector> = [], pub readonly length: F64 = 0.0 }
  claim @length <= longest

pub fn Stroke.new() -> Stroke { Stroke {} }

pub fn Stroke.through(points: [Vector]) -> Stroke {
  var stroke = Stroke()
  for point in points { stroke.extend(point) }
  stroke
}

pub fn Stroke.is_full(self) -> Bool { @length >= longest }

// Draws on to `target`, or as near to it as the boards and the stroke's limit allow.
pub fn Stroke.extend(edit self, target: Vector) {
  var point = to_centimeters(rink.keep_inside(target))
  if @points.last() is some(last) {
    step = last.distance(point)
    if step < shortest_step or @is_full() { return }
    if @length + step <= longest {
      @length += step
    } else {
      point = to_centimeters(last.mix(point, (longest - @length) / step))
      @length = longest
    }
  }

  @points.push(point)
}

pub fn Stroke.spots(self) -> List<Spot> { @points.map(spot_of) }

// The stroke that has just these spots, or none if they couldn't have been drawn. `through` won't
// do for this, since it would mend such a line, and could move or drop a last step that was cut.
pub fn Stroke.retraced(spots: [Spot]) -> Stroke? {
  points = spots.map(place_of)
  if points.any(point => to_centimeters(rink.keep_inside(point)) != point) { return none }
  var length = 0.0
  for i in 1..points.size {
    if length >= longest { return none }
    step = points[i - 1].distance(points[i])
    length += step
    was_cut = i == points.size - 1 and (length - longest).abs() <= cut_error
    if not was_cut and (step < shortest_step or length > longest) { return none }
  }

  Stroke { points, length: if length <= longest { length } else { longest } }
}

fn to_centimeters(point: Vector) -> Vector { place_of(spot_of(point)) }

// This rounds toward the center of the rink, so that a point stays inside, and its small bias
// leaves a whole centimeter as it is.
fn spot_of(point: Vector) -> Spot {
  scaled = point * 100.000001
  Spot { x: scaled.x.to_int_clamped(), y: scaled.y.to_int_clamped() }
}

fn place_of(spot: Spot) -> Vector { Vector { x: F64(spot.x) / 100.0, y: F64(spot.y) / 100.0 } }
