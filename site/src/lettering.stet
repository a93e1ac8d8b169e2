// Writes a name as one stroke, for someone who would rather type than draw.
import unicode
import ./alphabet
import ./bounds { Bounds }
import ./stroke { Stroke }
import ./vector { Vector }

// Any more would be too small to skate.
pub const most_letters = 10

// These are in the alphabet's units.
const letter_gap = 3.5
const slant = 0.22

// The meters that a name may fill, and the most that one of the alphabet's units may become.
const room = Vector { x: 26.0, y: 15.0 }
const largest_scale = 0.55

pub type Refusal = empty | too_long | unknown(Char)

data Waypoint { place: Vector, is_sharp: Bool = false }

pub fn write(name: Str) -> Stroke {
  lowered = unicode.lower(unicode.trim(name))
  words = lowered.words().list()
  if words.is_empty() { fail Refusal.empty }
  if words.sum(word => word.char_count()) > most_letters { fail Refusal.too_long }

  var path: List<Waypoint> = []
  append(edit path, "-5,1 0,0")
  for letter in words.join(" ").chars {
    append(
      edit path,
      if letter == ' ' {
        "1,0 6,0"
      } else {
        alphabet.shape_of(letter) else fail Refusal.unknown(letter)
      },
    )
  }

  path.push(Waypoint { place: path[path.size - 1].place + Vector { x: 7.0, y: 3.0 } })
  Stroke.through(fitted_to_rink(curve_through(path)))
}

fn append(edit path: List<Waypoint>, shape: Str) {
  pen = path.last()?.place else Vector {}
  left = pen.x + letter_gap

  // After a letter that ends high, such as o, the pen doesn't dip to begin the next.
  var floor = pen.y
  for word in shape.split(' ') {
    (numbers, mark) = word.cut('!')
    (x, y) = numbers.cut(',')
    place = Vector { x: left + number(x), y: max(number(y else ""), floor) }
    path.push(Waypoint { place, is_sharp: mark is not none })
    floor = F64.min_value()
  }
}

fn number(text: Str) -> F64 { text.to_float() else panic("the alphabet has a bad number") }

// A Catmull-Rom spline, which doesn't look past a sharp point.
fn curve_through(path: [Waypoint]) -> List<Vector> {
  var points: List<Vector> = [path[0].place]
  for i in 1..path.size {
    (from, to) = (path[i - 1].place, path[i].place)
    before = if path[i - 1].is_sharp or i == 1 { from } else { path[i - 2].place }
    after = if path[i].is_sharp or i + 1 == path.size { to } else { path[i + 1].place }
    reach = from.distance(to) * 0.36
    first_handle = from + Vector.toward((to - before).angle()) * reach
    second_handle = to - Vector.toward((after - from).angle()) * reach
    for step in 1..=8 {
      points.push(bezier(from, first_handle, second_handle, to, F64(step) / 8.0))
    }
  }

  points
}

fn bezier(a: Vector, b: Vector, c: Vector, d: Vector, share: F64) -> Vector {
  middle = b.mix(c, share)
  a.mix(b, share).mix(middle, share).mix(middle.mix(c.mix(d, share), share), share)
}

fn fitted_to_rink(upright: [Vector]) -> List<Vector> {
  points = upright.map(point => Vector { x: point.x + slant * point.y, y: point.y })
  written = Bounds.around(points)
  scale = min(min(room.x / written.extent().x, room.y / written.extent().y), largest_scale)
  points.map(point => (point - written.center()) * scale)
}
