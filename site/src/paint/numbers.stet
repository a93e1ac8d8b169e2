// The numbers that tie the tracing to the list of moves.
import browser
import ../camera { Camera }
import ../moves { Action }
import ../tracing { Mark }
import ./brush

pub table color_of(action: Action) -> Literal {
  :push    => "#f3c98b"
  :glide   => "#b9d9ff"
  :turn(_) => "#ff9db0"
}

pub fn paint(context: CanvasRenderingContext2D, eye: Camera, mark: Mark, number: Int) {
  spot = eye.project(mark.label)
  brush.disc(context, spot, 10.5, "rgb(7 13 24 / 0.72)")
  context.font = "600 12px system-ui, sans-serif"
  context.text_align = :center
  context.fill_style = color_of(mark.move.action)
  context.fill_text("{number}", spot.x, spot.y + 4.2)
}
