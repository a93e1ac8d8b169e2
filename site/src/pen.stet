// Makes a stroke from the pixels that a pointer passes.
import ./camera { Camera }
import ./stroke { Stroke }
import ./tremble
import ./vector { Vector }

// The rink is `width` pixels wide. `draft` is what's shown while the pointer is down, and may still
// have its trembles.
pub type Pen { pub readonly width: F64, trail: List<Vector>, pub readonly draft: Stroke }

pub fn Pen.new(width: F64) -> Pen { Pen { width, trail: [], draft: Stroke() } }

pub fn Pen.move_to(edit self, pixel: Vector) {
  if @draft.is_full() or @trail.last() == pixel { return }
  @trail.push(pixel)
  @draft.extend(@place_of(pixel))

  // A pause mustn't use up any of the stroke's length.
  if @draft.is_full() { @draft = @stroke() }
}

pub fn Pen.stroke(self) -> Stroke {
  Stroke.through(tremble.steadied(@trail).map(pixel => @place_of(pixel)))
}

// A stroke is always drawn on the whole rink, wherever the camera was.
fn Pen.place_of(self, pixel: Vector) -> Vector {
  Camera {}.place_under(pixel * (camera.width / @width))
}
