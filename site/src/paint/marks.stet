// The silver tracing.
import browser
import ../tracing { Cut, Grain, Mark }
import ./brush

table color_of(grain: Grain) -> Str {
  :groove   => "#e6eef8"
  :hairline => "rgb(214 230 250 / 0.6)"
  :scrape   => "rgb(222 236 255 / 0.42)"
  :snow     => "rgb(255 255 255 / 0.8)"
}

// Paints what has been cut after `distance` meters. Call `brush.lay_on_ice` first.
pub fn paint(context: CanvasRenderingContext2D, marks: [Mark], distance: F64) {
  trace_grooves(context, marks, distance)
  brush.outline(context, 0.2, "rgb(160 205 255 / 0.08)")
  for mark in marks {
    for cut in mark.cuts {
      if distance <= cut.from { continue }
      context.begin_path()
      trace(context, cut, distance)
      brush.outline(context, cut.width, color_of(cut.grain))
    }
  }
}

// The grooves join end to end, so they make one path.
fn trace_grooves(context: CanvasRenderingContext2D, marks: [Mark], distance: F64) {
  context.begin_path()
  for mark in marks {
    for cut in mark.cuts {
      if cut.grain == :groove and distance > cut.from { trace(context, cut, distance) }
    }
  }
}

fn trace(context: CanvasRenderingContext2D, cut: Cut, distance: F64) {
  center = cut.arc.center()
  from = (cut.arc.start - center).angle()
  to = from + cut.arc.bend.sign * cut.length_by(distance) / cut.arc.radius
  context.arc(
    center.x,
    center.y,
    cut.arc.radius,
    from,
    to,
    counterclockwise: cut.arc.bend == :right,
  )
}

// Picks out the whole of one mark, whether or not it has been cut yet.
pub fn paint_lit(context: CanvasRenderingContext2D, mark: Mark) {
  for cut in mark.cuts {
    context.begin_path()
    trace(context, cut, cut.to)
    brush.outline(context, cut.width + 0.04, "#ffc55c")
  }
}
