// Small strokes that the painters share.
import browser
import math { tau }
import ../camera { Camera }
import ../vector { Vector }

// Until the next `restore`, the pen draws in meters on the ice, or on a level above it.
pub fn lay_on_ice(pen: CanvasRenderingContext2D, eye: Camera, above: F64 = 0.0) {
  origin = eye.project(Vector {}, above: above)
  pen.save()
  pen.translate(origin.x, origin.y)
  pen.scale(eye.scale(), -eye.scale() * camera.depth_scale)
}

pub fn line(pen: CanvasRenderingContext2D, points: [Vector], width: F64, color: Str) {
  pen.begin_path()
  for point in points { pen.line_to(point.x, point.y) }
  outline(pen, width, color)
}

pub fn outline(pen: CanvasRenderingContext2D, width: F64, color: Str) {
  pen.line_width = width
  pen.stroke_style = color
  pen.stroke()
}

pub fn disc(pen: CanvasRenderingContext2D, center: Vector, radius: F64, color: Str) {
  pen.begin_path()
  pen.arc(center.x, center.y, radius, 0, tau)
  pen.fill_style = color
  pen.fill()
}

// A soft pool of light. `rgb` is three numbers, such as "255 255 255".
pub fn glow(pen: CanvasRenderingContext2D, center: Vector, radius: F64, rgb: Str, strength: F64) {
  light = pen.create_radial_gradient(center.x, center.y, 0, center.x, center.y, radius)
  light.add_color_stop(0, "rgb({rgb} / {strength})")
  light.add_color_stop(0.5, "rgb({rgb} / {strength * 0.35})")
  light.add_color_stop(1, "rgb({rgb} / 0)")
  pen.fill_style = light
  pen.fill_rect(center.x - radius, center.y - radius, radius * 2.0, radius * 2.0)
}
