// Makes a stroke from the pixels that a pointer passes.
import ./camera { Camera }
import ./stroke { Stroke }
import ./vector { Vector }

// The rink is `width` pixels wide, and `draft` is what's shown while the pointer is down.
pub type Pen { pub readonly width: F64, pub readonly draft: Stroke }

pub fn Pen.new(width: F64) -> Pen { Pen { width, draft: Stroke() } }

pub fn Pen.move_to(edit self, pixel: Vector) { @draft.extend(@place_of(pixel)) }

pub fn Pen.stroke(self) -> Stroke { @draft }

// A stroke is always drawn on the whole rink, wherever the camera was.
fn Pen.place_of(self, pixel: Vector) -> Vector {
  Camera {}.place_under(pixel * (camera.width / @width))
}
