// The stroke that's being drawn. The figure on the ice is only replaced once this is finished.
import browser
import widgets/toasts
import ./figure
import ./pen { Pen }
import ./show
import ./stroke
import ./vector { Vector }

var held: Pen? = none
pub live draft = @held?.draft

// Only the pointer that began a stroke draws it. So a palm that lands after the finger does
// nothing, but one that lands first takes the stroke, and the finger can't draw until it's lifted.
var pointer = 0

pub fn begin(event: PointerEvent) {
  if event.button != 0 or (@held is not none and event.id != @pointer) { return }
  @pointer = event.id
  @held = Pen(width_of(event))
  follow(event)
}

pub fn follow(event: PointerEvent) {
  if event.id != @pointer { return }
  edit nib = @held else return

  // The window may have been resized since the stroke began.
  scale = nib.width / width_of(event)
  for pixel in pixels_passed(event) { nib.move_to(pixel * scale) }
  if nib.draft.is_full() {
    finish(event)
    toasts.show("That's {stroke.longest} meters, which is all that she can skate in one go.")
  }
}

pub fn finish(event: PointerEvent) {
  if event.id != @pointer { return }
  line = @held.take()?.stroke() else return
  if line.length < figure.shortest {
    toasts.show("Hold down and draw a longer line for her to skate.")
  } else {
    show.perform(line)
  }
}

pub fn interrupt(event: PointerEvent) {
  if event.id == @pointer { abandon() }
}

pub fn abandon() { @held = none }

// A browser sends at most one move for each frame, and folds the earlier ones into it. Some don't
// give those back, or only to a page on HTTPS.
fn pixels_passed(event: PointerEvent) -> List<Vector> {
  own = browser.event_of(event.handle)?.as<browser.PointerEvent>()
  moves = (own?.get_coalesced_events() catch _ { none }) else []
  if moves.is_empty() { return [Vector { x: event.x, y: event.y }] }
  corner = Vector { x: event.client_x - event.x, y: event.client_y - event.y }
  moves.map(move => Vector { x: move.client_x, y: move.client_y } - corner)
}

fn width_of(event: PointerEvent) -> F64 { max(event.width, 1.0) }
