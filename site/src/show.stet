// The figure that's on the ice, and how far its performance has got.
import widgets/toasts
import ./album { Album, Way }
import ./figure { compose }
import ./motion
import ./shelf
import ./speed { Ice }
import ./stroke { Stroke }

pub var kept = Album()
pub var distance = 0.0
pub var is_playing = false

// Whether the figure appeared finished, and she hasn't been asked to skate any of it since.
pub var is_unskated = false

// How many times a figure has been put on the ice. This changes even if it's the same one again.
pub var showings = 0

// The move in the list that the pointer or the focus is on.
pub var pointed_move: Int? = none

pub live drawn = @kept.current()
pub live ice = @kept.ice
pub live current = compose(@drawn, @ice)
pub live current_move = @current?.move_at(@distance) else 0

// The move that the list keeps in sight.
pub live followed_move = if @is_unskated { 0 } else { @current_move }

// The move that's picked out on the ice: the one that's pointed at, or the one that she's paused
// in.
pub live lit_move = if @pointed_move is none and not @is_playing and not @is_over {
  some(@current_move)
} else {
  @pointed_move
}

pub live is_over = @distance >= (@current?.track.length else 0.0)

// A tab that's frozen misses other tabs' saves, so this also looks when it comes back.
task follow_other_tabs {
  loop {
    await Window.wait_for(["storage", "visibilitychange", "pageshow"])
    _ = shelf.load(edit @kept)

    // One of them may have forgotten a figure, and so made room.
    if not @kept.is_saved() { shelf.save(edit @kept) }
  }
}

// The page opens on the newest figure.
pub fn open() {
  if not shelf.load(edit @kept) {
    toasts.show("A figure that was kept can't be read.", kind: :warning, duration: 0s)
  }

  bring_back(:earlier)
}

pub fn perform(take line: Stroke) { add(line, @ice) }

fn add(take line: Stroke, ice: Ice) {
  _ = shelf.load(edit @kept)
  was_saved = @kept.is_saved()
  @kept.add(line, ice, Clock.now().ms() * 1_000, Random.below(1_000))
  show_as_new()
  save(was_saved)
}

pub fn choose_ice(ice: Ice) {
  _ = shelf.load(edit @kept)
  was_saved = @kept.is_saved()
  if not @kept.choose_ice(ice) or @kept.shown is none { return }
  show_as_new()
  save(was_saved)
}

// The page speaks up only when saving stops working.
fn save(was_saved: Bool) {
  shelf.save(edit @kept)
  if was_saved and not @kept.is_saved() { say_unkept() }
}

// This stays until it's dismissed, so going back and forth between two ices mustn't pile it up.
action say_unkept() {
  skip if running

  warning = "This browser won't save, so figures won't be kept."
  _ = await toasts.show_with_button(warning, "OK", kind: :warning, duration: 0s)
}

// A figure that comes by a link isn't added if it's already kept.
pub fn receive(take line: Stroke, ice: Ice) {
  _ = shelf.load(edit @kept)
  if @kept.go_to_copy(line, ice) { show_as_new() } else { add(line, ice) }
}

pub fn bring_back(way: Way) {
  if @kept.go(way) { show_finished() }
}

// This does nothing unless that figure is still on the ice.
pub fn forget(number: Int) {
  if @kept.shown?.number != number { return }

  // Two tabs that saved at once may have left an eleventh, which mustn't come back. A figure that's
  // waiting isn't saved yet, since it could drop the oldest when there's about to be room for both.
  _ = shelf.load(edit @kept)
  if @kept.is_saved() { shelf.save(edit @kept) }
  if shelf.erase(number) {
    @kept.forget()
    shelf.save(edit @kept)
    show_finished()
  } else {
    toasts.show("This browser wouldn't forget the figure.", kind: :error)
  }
}

fn show_as_new() {
  show_finished()
  if not Window.matches_media("(prefers-reduced-motion: reduce)") { replay() }
}

fn show_finished() {
  @showings += 1
  @distance = @current?.track.length else 0.0
  @is_playing = false
  @is_unskated = true

  // A row that was tapped keeps the focus while a finger draws.
  @pointed_move = none
}

fn replay() {
  @distance = 0.0
  @is_unskated = false
  @is_playing = @current is not none
}

// Once she has finished, this starts her again from the beginning.
pub fn play_or_pause() {
  if @is_over { replay() } else { @is_playing = not @is_playing }
}

pub fn go_to_move(position: Int) {
  mark = @current?.marks.get(position) else return
  @distance = mark.start
  @is_unskated = false
  @is_playing = false
}

pub fn point_at_move(position: Int?) { @pointed_move = position }

task play {
  run while @is_playing

  var last_frame = await Window.next_frame()
  loop {
    now = await Window.next_frame()

    // A hidden tab gets no frames, so a long gap counts as a short one.
    advance(min(now - last_frame, 120.0) / 1000.0)
    last_frame = now
  }
}

fn advance(seconds: F64) {
  shown = @current else return
  pace = motion.pace_at(shown.track, @distance)
  @distance = min(@distance + pace * seconds, shown.track.length)
  @is_playing = @distance < shown.track.length
}
