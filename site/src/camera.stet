// The rink is seen from high in the stands, in a picture whose units don't depend on the screen.
import ./vector { Vector }

pub const width = 1200.0
pub const height = 730.0

// The rink sits a little low, which leaves room for a skater at the far boards.
const middle = Vector { x: 600.0, y: 380.0 }

// How much a meter across the rink, and a meter upward, are foreshortened.
pub const depth_scale = 0.88
const height_scale = 0.8

// A height's reflection in the ice is this many times as high.
pub const reflected = -0.8

pub data Camera { focus: Vector = Vector {}, zoom: F64 = 1.0 }

// The picture's units in a meter along the rink.
pub fn Camera.scale(self) -> F64 { 37.5 * @zoom }

// Where a place that's `above` meters over the ice is in the picture, in which y runs down.
pub fn Camera.project(self, place: Vector, above: F64 = 0.0) -> Vector {
  offset = place - @focus
  middle + Vector { x: offset.x, y: -offset.y * depth_scale - above * height_scale } * @scale()
}

// The meters across the ice that look as long as this many meters upward.
pub fn depth_like(above: F64) -> F64 { above * height_scale / depth_scale }

pub fn Camera.place_under(self, spot: Vector) -> Vector {
  offset = (spot - middle) / @scale()
  @focus + Vector { x: offset.x, y: -offset.y / depth_scale }
}

// The camera whose picture begins at this one's spot `corner`, and spans `across` of its units.
pub fn Camera.closed_in(self, corner: Vector, across: F64) -> Camera {
  closer = width / across
  Camera { focus: @place_under(corner + middle / closer), zoom: @zoom * closer }
}

expect Camera {}.project(Vector { x: 4.0, y: 5.0 }).distance(Vector { x: 750.0, y: 215.0 }) < 1e-9

test "the place under a spot is drawn at that spot" (x: u8, y: u8) {
  camera = Camera { focus: Vector { x: 2.0, y: -3.0 }, zoom: 2.5 }
  spot = Vector { x: F64(x), y: F64(y) }
  expect camera.project(camera.place_under(spot)).distance(spot) < 1e-9
}
