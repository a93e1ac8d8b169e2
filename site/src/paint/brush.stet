// Small strokes that the painters share.
import browser
import math { tau }
import ../camera { Camera }
import ../vector { Vector }

// Until the next `restore`, `context` draws in meters on the ice, or on a level above it.
pub fn lay_on_ice(context: CanvasRenderingContext2D, eye: Camera, above: F64 = 0.0) {
  origin = eye.project(Vector {}, above: above)
  context.save()
  context.translate(origin.x, origin.y)
  context.scale(eye.scale(), -eye.scale() * camera.depth_scale)
}

pub fn line(context: CanvasRenderingContext2D, points: [Vector], width: F64, color: Str) {
  context.begin_path()
  for point in points { context.line_to(point.x, point.y) }
  outline(context, width, color)
}

pub fn outline(context: CanvasRenderingContext2D, width: F64, color: Str) {
  context.line_width = width
  context.stroke_style = color
  context.stroke()
}

pub fn disc(context: CanvasRenderingContext2D, center: Vector, radius: F64, color: Str) {
  context.begin_path()
  context.arc(center.x, center.y, radius, 0, tau)
  context.fill_style = color
  context.fill()
}

// A soft pool of light. `rgb` is three numbers, such as "255 255 255".
pub fn glow(
  context: CanvasRenderingContext2D,
  center: Vector,
  radius: F64,
  rgb: Str,
  strength: F64,
) {
  light = context.create_radial_gradient(center.x, center.y, 0, center.x, center.y, radius)
  light.add_color_stop(0, "rgb({rgb} / {strength})")
  light.add_color_stop(0.5, "rgb({rgb} / {strength * 0.35})")
  light.add_color_stop(1, "rgb({rgb} / 0)")
  context.fill_style = light
  context.fill_rect(center.x - radius, center.y - radius, radius * 2.0, radius * 2.0)
}
