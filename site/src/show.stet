// The figure that's on the ice, and how far its performance has got.
import ./album { Way }
import ./figure { compose }
import ./keeping
import ./motion
import ./speed { Ice }
import ./stroke { Stroke }

pub var distance = 0.0
pub var is_playing = false

// Whether the figure appeared finished, and she hasn't been asked to skate any of it since.
pub var is_unskated = false

// How many times a figure has been put on the ice. This changes even if it's the same one again.
pub var showings = 0

// The move in the list that the pointer or the focus is on.
pub var pointed_move: Int? = none

pub live drawn = keeping.kept.current()
pub live ice = keeping.kept.ice
pub live current = compose(@drawn, @ice)
pub live current_move = @current?.move_at(@distance) else 0

// The move that the list keeps in sight.
pub live followed_move = if @is_unskated { 0 } else { @current_move }

// The move that's picked out on the ice: the one that's pointed at, or the one that she's paused
// in.
pub live lit_move = if @pointed_move is none and not @is_playing and not @is_over {
  some(@current_move)
} else {
  @pointed_move
}

pub live is_over = @distance >= (@current?.track.length else 0.0)

// The page opens on the newest figure.
pub fn open() {
  keeping.open()
  bring_back(:earlier)
}

pub fn perform(line: Stroke) { keeping.add(line, show_as_new) }
pub fn receive(line: Stroke, ice: Ice) { keeping.receive(line, ice, show_as_new) }
pub fn choose_ice(ice: Ice) { keeping.choose_ice(ice, show_as_new) }

pub fn bring_back(way: Way) {
  if keeping.go(way) { show_finished() }
}

pub fn forget(number: Int) {
  if keeping.forget(number) { show_finished() }
}

fn show_as_new() {
  show_finished()
  if not Window.matches_media("(prefers-reduced-motion: reduce)") { replay() }
}

fn show_finished() {
  @showings += 1
  @distance = @current?.track.length else 0.0
  @is_playing = false
  @is_unskated = true

  // A row that was tapped keeps the focus while a finger draws.
  @pointed_move = none
}

fn replay() {
  @distance = 0.0
  @is_unskated = false
  @is_playing = @current is not none
}

// Once she has finished, this starts her again from the beginning.
pub fn play_or_pause() {
  if @is_over { replay() } else { @is_playing = not @is_playing }
}

pub fn go_to_move(position: Int) {
  mark = @current?.marks.get(position) else return
  @distance = mark.start
  @is_unskated = false
  @is_playing = false
}

pub fn point_at_move(position: Int?) { @pointed_move = position }

task play {
  run while @is_playing

  var last_frame = await Window.next_frame()
  loop {
    now = await Window.next_frame()

    // A hidden tab gets no frames, so a long gap counts as a short one.
    advance(min(now - last_frame, 120.0) / 1000.0)
    last_frame = now
  }
}

fn advance(seconds: F64) {
  shown = @current else return
  pace = motion.pace_at(shown.track, @distance)
  @distance = min(@distance + pace * seconds, shown.track.length)
  @is_playing = @distance < shown.track.length
}
