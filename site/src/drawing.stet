// The stroke that's being drawn. The figure on the ice is only replaced once this is finished.
import browser
import widgets/toasts
import ./camera { Camera }
import ./figure
import ./show
import ./stroke { Stroke }
import ./vector { Vector }

pub var draft: Stroke? = none

// Only the pointer that began a stroke draws it, so a resting palm does nothing.
var pointer = 0

pub fn begin(event: PointerEvent) {
  if event.button != 0 or (@draft is not none and event.id != @pointer) { return }
  @pointer = event.id
  @draft = Stroke.through([place_of(event, Vector { x: event.x, y: event.y })])
}

pub fn follow(event: PointerEvent) {
  if event.id != @pointer or @draft is none { return }
  if edit @draft is some(line) {
    for pixel in pixels_passed(event) { line.extend(place_of(event, pixel)) }
  }

  if @draft?.is_full() == true {
    finish(event)
    toasts.show("That's {stroke.longest} meters, which is all that she can skate in one go.")
  }
}

pub fn finish(event: PointerEvent) {
  if event.id != @pointer { return }
  line = @draft.take() else return
  if line.length < figure.shortest {
    toasts.show("Hold down and draw a longer line for her to skate.")
  } else {
    show.perform(line)
  }
}

pub fn interrupt(event: PointerEvent) {
  if event.id == @pointer { abandon() }
}

pub fn abandon() { @draft = none }

// A browser sends at most one move for each frame, and folds the earlier ones into it. Some don't
// give those back, and none does to a page on plain HTTP.
fn pixels_passed(event: PointerEvent) -> List<Vector> {
  own = browser.event_of(event.handle)?.as<browser.PointerEvent>()
  moves = (own?.get_coalesced_events() catch _ { none }) else []
  if moves.is_empty() { return [Vector { x: event.x, y: event.y }] }
  corner = Vector { x: event.client_x - event.x, y: event.client_y - event.y }
  moves.map(move => Vector { x: move.client_x, y: move.client_y } - corner)
}

// A stroke is always drawn on the whole rink, wherever the camera was.
fn place_of(event: PointerEvent, pixel: Vector) -> Vector {
  Camera {}.place_under(pixel * (camera.width / max(event.width, 1.0)))
}
