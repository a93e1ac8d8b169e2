// Paints the whole picture, from the back to the front.
import browser
import ../body
import ../camera { Camera }
import ../figure { Figure }
import ../motion
import ../speed { Ice }
import ../stroke { Stroke }
import ./brush
import ./marks
import ./numbers
import ./scenery
import ./skater

// This wipes the canvas, and sets `context` up to draw in the picture's units.
pub fn paint_rink(context: CanvasRenderingContext2D, eye: Camera, ice: Ice) {
  prepare(context)
  scenery.paint(context, eye, ice)
}

// The same, for a rink that has been painted already, on a canvas of this one's size.
pub fn copy_rink(context: CanvasRenderingContext2D, painted: HTMLCanvasElement) {
  context.reset_transform()
  context.draw_image(painted, 0, 0)
  prepare(context)
}

fn prepare(context: CanvasRenderingContext2D) {
  sharpness = F64(context.canvas.width) / camera.width
  context.reset_transform()
  context.scale(sharpness, sharpness)
  context.line_cap = :round
  context.line_join = :round
}

pub fn paint_draft(context: CanvasRenderingContext2D, eye: Camera, draft: Stroke) {
  brush.lay_on_ice(context, eye)
  brush.line(context, draft.points, 0.07, "#f3c98b")
  if draft.points.last() is some(tip) { brush.glow(context, tip, 0.7, "255 214 160", 0.6) }
  context.restore()
}

pub fn paint_figure(
  context: CanvasRenderingContext2D,
  eye: Camera,
  shown: Figure,
  distance: F64,
  lit_move: Int? = none,
) {
  pose = motion.pose_at(shown.track, distance)
  brush.lay_on_ice(context, eye)
  scenery.trace_boards(context)
  context.clip()
  brush.glow(context, pose.position, 3.6, "170 210 255", 0.22)
  marks.paint(context, shown.marks, distance)
  if shown.marks.get(lit_move else -1) is some(lit) { marks.paint_lit(context, lit) }
  context.restore()

  for i, mark in shown.marks {
    if lit_move == i { numbers.paint(context, eye, mark, i + 1) }
  }

  skater.paint(context, eye, body.body_in(pose))
}
