// The empty rink at night.
import browser
import ../camera { Camera }
import ../rink { corner_radius, half_length, half_width }
import ../speed { Ice }
import ../vector { Vector }
import ./brush
import ./surface

const board_height = 0.8
const rail_width = 0.14
const lamp_places = [-10.0, -5.0, 0.0, 5.0, 10.0]

pub fn paint(pen: CanvasRenderingContext2D, eye: Camera, ice: Ice) {
  // No picture is taller than it's wide.
  pen.fill_style = "#070d18"
  pen.fill_rect(0, 0, camera.width, camera.width)
  paint_near_boards(pen, eye)
  paint_far_boards(pen, eye)

  brush.lay_on_ice(pen, eye)
  trace_boards(pen)
  pen.fill_style = surface.sheen_of(pen, ice)
  pen.fill()
  brush.outline(pen, 0.06, "#39536f")
  pen.clip()
  surface.paint_wear(pen, ice)
  for x in lamp_places {
    brush.glow(pen, Vector { x, y: half_width }, 2.6, "255 214 160", 0.13)
  }

  pen.restore()

  paint_rail(pen, eye)
}

// The far side is moved back by `beyond` meters.
pub fn trace_boards(pen: CanvasRenderingContext2D, beyond: F64 = 0.0) {
  (length, width) = (half_length * 2.0, half_width * 2.0 + beyond)
  pen.begin_path()
  pen.round_rect(-half_length, -half_width, length, width, corner_radius)
}

// Boards that rose from the near edge would hide the ice behind them, so these hang below it.
fn paint_near_boards(pen: CanvasRenderingContext2D, eye: Camera) {
  brush.lay_on_ice(pen, eye, above: -board_height)
  shade = pen.create_linear_gradient(-half_length, 0, half_length, 0)
  for (share, color) in [(0.0, "#1c2a3f"), (0.2, "#3d5472"), (0.8, "#3d5472"), (1.0, "#1c2a3f")] {
    shade.add_color_stop(share, color)
  }

  trace_boards(pen)
  pen.fill_style = shade
  pen.fill()
  brush.outline(pen, rail_width, "#1c2a3f")
  pen.clip()
  for x in -12..=12 by 2 {
    seam = [Vector { x: F64(x) }, Vector { x: F64(x), y: -half_width }]
    brush.line(pen, seam, 0.04, "#22344d")
  }

  pen.restore()
}

// The ice covers most of this, and leaves the face of the far boards.
fn paint_far_boards(pen: CanvasRenderingContext2D, eye: Camera) {
  brush.lay_on_ice(pen, eye, above: board_height)
  trace_boards(pen)
  pen.fill_style = "#22344d"
  pen.fill()
  pen.restore()
}

fn paint_rail(pen: CanvasRenderingContext2D, eye: Camera) {
  brush.lay_on_ice(pen, eye)
  trace_boards(pen, beyond: camera.depth_like(board_height))
  brush.outline(pen, rail_width, "#7d96b3")
  pen.restore()
  for x in lamp_places {
    lamp = eye.project(Vector { x, y: half_width }, above: board_height)
    brush.glow(pen, lamp, eye.scale() * 0.8, "255 205 140", 0.45)
    brush.disc(pen, lamp, eye.scale() * 0.09, "#ffeccb")
  }
}
