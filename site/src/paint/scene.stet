// Paints the whole picture, from the back to the front.
import browser
import ../body
import ../camera { Camera }
import ../figure { Figure }
import ../motion
import ../speed { Ice }
import ../stroke { Stroke }
import ./brush
import ./marks
import ./numbers
import ./scenery
import ./skater

// This wipes the canvas, and sets the pen up to draw in the picture's units.
pub fn paint_rink(pen: CanvasRenderingContext2D, eye: Camera, ice: Ice) {
  take_up(pen)
  scenery.paint(pen, eye, ice)
}

// The same, for a rink that has been painted already, on a canvas of this one's size.
pub fn copy_rink(pen: CanvasRenderingContext2D, painted: HTMLCanvasElement) {
  pen.reset_transform()
  pen.draw_image(painted, 0, 0)
  take_up(pen)
}

fn take_up(pen: CanvasRenderingContext2D) {
  sharpness = F64(pen.canvas.width) / camera.width
  pen.reset_transform()
  pen.scale(sharpness, sharpness)
  pen.line_cap = :round
  pen.line_join = :round
}

pub fn paint_draft(pen: CanvasRenderingContext2D, eye: Camera, draft: Stroke) {
  brush.lay_on_ice(pen, eye)
  brush.line(pen, draft.points, 0.07, "#f3c98b")
  if draft.points.last() is some(tip) { brush.glow(pen, tip, 0.7, "255 214 160", 0.6) }
  pen.restore()
}

pub fn paint_figure(
  pen: CanvasRenderingContext2D,
  eye: Camera,
  shown: Figure,
  distance: F64,
  lit_move: Int? = none,
) {
  pose = motion.pose_at(shown.track, distance)
  brush.lay_on_ice(pen, eye)
  scenery.trace_boards(pen)
  pen.clip()
  brush.glow(pen, pose.position, 3.6, "170 210 255", 0.22)
  marks.paint(pen, shown.marks, distance)
  if shown.marks.get(lit_move else -1) is some(lit) { marks.paint_lit(pen, lit) }
  pen.restore()

  for i, mark in shown.marks {
    if lit_move == i { numbers.paint(pen, eye, mark, i + 1) }
  }

  skater.paint(pen, eye, body.body_in(pose))
}
