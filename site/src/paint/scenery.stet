// The empty rink at night.
import browser
import ../camera { Camera }
import ../rink { corner_radius, half_length, half_width }
import ../speed { Ice }
import ../vector { Vector }
import ./brush
import ./surface

const board_height = 0.8
const rail_width = 0.14
const lamp_places = [-10.0, -5.0, 0.0, 5.0, 10.0]

pub fn paint(context: CanvasRenderingContext2D, eye: Camera, ice: Ice) {
  // No picture is taller than it's wide.
  context.fill_style = "#070d18"
  context.fill_rect(0, 0, camera.width, camera.width)
  paint_near_boards(context, eye)
  paint_far_boards(context, eye)

  brush.lay_on_ice(context, eye)
  trace_boards(context)
  context.fill_style = surface.sheen_of(context, ice)
  context.fill()
  brush.outline(context, 0.06, "#39536f")
  context.clip()
  surface.paint_wear(context, ice)
  for x in lamp_places {
    brush.glow(context, Vector { x, y: half_width }, 2.6, "255 214 160", 0.13)
  }

  context.restore()

  paint_rail(context, eye)
}

// The far side is moved back by `beyond` meters.
pub fn trace_boards(context: CanvasRenderingContext2D, beyond: F64 = 0.0) {
  (length, width) = (half_length * 2.0, half_width * 2.0 + beyond)
  context.begin_path()
  context.round_rect(-half_length, -half_width, length, width, corner_radius)
}

// Boards that rose from the near edge would hide the ice behind them, so these hang below it.
fn paint_near_boards(context: CanvasRenderingContext2D, eye: Camera) {
  brush.lay_on_ice(context, eye, above: -board_height)
  shade = context.create_linear_gradient(-half_length, 0, half_length, 0)
  for (share, color) in [(0.0, "#1c2a3f"), (0.2, "#3d5472"), (0.8, "#3d5472"), (1.0, "#1c2a3f")] {
    shade.add_color_stop(share, color)
  }

  trace_boards(context)
  context.fill_style = shade
  context.fill()
  brush.outline(context, rail_width, "#1c2a3f")
  context.clip()
  for x in -12..=12 by 2 {
    seam = [Vector { x: F64(x) }, Vector { x: F64(x), y: -half_width }]
    brush.line(context, seam, 0.04, "#22344d")
  }

  context.restore()
}

// The ice covers most of this, and leaves the face of the far boards.
fn paint_far_boards(context: CanvasRenderingContext2D, eye: Camera) {
  brush.lay_on_ice(context, eye, above: board_height)
  trace_boards(context)
  context.fill_style = "#22344d"
  context.fill()
  context.restore()
}

fn paint_rail(context: CanvasRenderingContext2D, eye: Camera) {
  brush.lay_on_ice(context, eye)
  trace_boards(context, beyond: camera.depth_like(board_height))
  brush.outline(context, rail_width, "#7d96b3")
  context.restore()
  for x in lamp_places {
    lamp = eye.project(Vector { x, y: half_width }, above: board_height)
    brush.glow(context, lamp, eye.scale() * 0.8, "255 205 140", 0.45)
    brush.disc(context, lamp, eye.scale() * 0.09, "#ffeccb")
  }
}
