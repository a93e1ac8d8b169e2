// A picture of a finished figure, to download.
import browser
import widgets/toasts
import ./figure { Figure }
import ./frame
import ./paint/scene
import ./speed { Ice }

pub action save(shown: Figure, ice: Ice) {
  overlap if running

  if await png_of(shown, ice) is some(png) {
    Files.download(File([png], "signature.png", type: "image/png"))
  } else {
    toasts.show("This browser couldn't make the picture.", kind: :error)
  }
}

// It has a canvas of its own, so it doesn't depend on the screen or on where she has got to.
fn png_of(shown: Figure, ice: Ice) -> Blob? {
  framed = frame.around(shown)
  canvas = document.create_element("canvas")
  canvas.width = frame.pixels_across
  canvas.height = framed.pixels_down
  context = try canvas.get_context("2d")
  scene.paint_rink(context, framed.eye, ice)
  scene.paint_figure(context, framed.eye, shown, shown.track.length)

  // A page test waits for an offscreen canvas to be encoded, and would race with the other kind.
  sheet = OffscreenCanvas(canvas.width, canvas.height)
  copier = try sheet.get_context("2d")
  copier.draw_image(canvas, 0, 0)
  await sheet.convert_to_blob(type: "image/png") catch _ { return none }
}
