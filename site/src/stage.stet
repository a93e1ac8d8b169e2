// The canvas.
import browser
import ./camera { Camera }
import ./drawing
import ./paint/scene
import ./show

var canvas: HTMLCanvasElement? = none
var pixels_across = 1200

fn attach(element: HTMLCanvasElement) {
  @canvas = element
  ResizeObserver(_ => {
    @pixels_across =
      (F64(element.client_width) * window.device_pixel_ratio).to_int_clamped(1200, 2400)
  }).observe(element)
}

task repaint {
  restart on @canvas,
    @pixels_across,
    drawing.draft,
    show.drawn,
    show.ice,
    show.distance,
    show.lit_move

  element = @canvas else return
  pen = element.get_context("2d") else return
  if element.width != @pixels_across {
    element.width = @pixels_across
    element.height = (F64(@pixels_across) * camera.height / camera.width).round()
  }

  scene.paint_rink(pen, Camera {}, show.ice)
  if drawing.draft is some(draft) {
    scene.paint_draft(pen, Camera {}, draft)
  } else if show.current is some(shown) {
    scene.paint_figure(pen, Camera {}, shown, show.distance, lit_move: show.lit_move)
  }
}

pub view Stage() {
  <div class="stage">
    <canvas
      role="img"
      aria-label="The rink"
      on.mount={attach(element)}
      on.pointerdown={drawing.begin(event)}
      on.pointermove={drawing.follow(event)}
      on.pointerup={drawing.finish(event)}
      on.pointercancel={drawing.interrupt(event)}
    ></canvas>
    if drawing.draft is none and show.current is none {
      <p class="invitation">"Draw your signature here"</p>
    }
  </div>
}
