// The canvas.
import browser
import ./camera { Camera }
import ./drawing
import ./paint/scene
import ./show
import ./speed { Ice }

var canvas: HTMLCanvasElement? = none
var pixels_across = 1200

// The empty rink as it was last painted. A pond has too many marks to paint for every frame.
var backdrop: (HTMLCanvasElement, Ice)? = none

fn attach(element: HTMLCanvasElement) {
  @canvas = element
  ResizeObserver(_ => {
    @pixels_across =
      (F64(element.client_width) * window.device_pixel_ratio).to_int_clamped(1200, 2400)
  }).observe(element)

  // A browser that loses its graphics wipes every canvas.
  element.on("contextrestored", _ => { @backdrop = none })
}

task repaint {
  restart on @canvas,
    @pixels_across,
    drawing.draft,
    show.drawn,
    show.ice,
    show.distance,
    show.lit_move

  element = @canvas else return
  context = element.get_context("2d") else return
  if element.width != @pixels_across {
    element.width = @pixels_across
    element.height = (F64(@pixels_across) * camera.height / camera.width).round()
  }

  scene.copy_rink(context, backdrop_for(element, show.ice) else return)
  if drawing.draft is some(draft) {
    scene.paint_draft(context, Camera {}, draft)
  } else if show.current is some(shown) {
    scene.paint_figure(context, Camera {}, shown, show.distance, lit_move: show.lit_move)
  }
}

fn backdrop_for(element: HTMLCanvasElement, ice: Ice) -> HTMLCanvasElement? {
  if @backdrop is some((painted, its_ice)) and its_ice == ice and painted.width == element.width {
    return painted
  }

  sheet = document.create_element("canvas")
  sheet.width = element.width
  sheet.height = element.height
  scene.paint_rink(try sheet.get_context("2d"), Camera {}, ice)
  @backdrop = (sheet, ice)
  sheet
}

pub view Stage() {
  <div class="stage">
    <canvas
      role="img"
      aria-label="The rink"
      on.mount={attach(element)}
      on.pointerdown={drawing.begin(event)}
      on.pointermove={drawing.follow(event)}
      on.pointerup={drawing.finish(event)}
      on.pointercancel={drawing.interrupt(event)}
    ></canvas>
    if drawing.draft is none and show.current is none {
      <p class="invitation">"Draw your signature here"</p>
    }
  </div>
}
