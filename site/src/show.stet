// The figure that's on the ice, and how far its performance has got.
import ./figure { compose }
import ./motion
import ./speed { Ice }
import ./stroke { Stroke }

pub var drawn = Stroke()
pub var ice = Ice.worn
pub var distance = 0.0
pub var is_playing = false

pub live current = compose(@drawn, @ice)

pub fn perform(take line: Stroke) {
  @drawn = line
  replay()
}

fn replay() {
  @distance = 0.0
  @is_playing = @current is not none
}

task play {
  run while @is_playing

  var last_frame = await Window.next_frame()
  loop {
    now = await Window.next_frame()

    // A hidden tab gets no frames, so a long gap counts as a short one.
    advance(min(now - last_frame, 120.0) / 1000.0)
    last_frame = now
  }
}

fn advance(seconds: F64) {
  shown = @current else return
  pace = motion.pace_at(shown.track, @distance)
  @distance = min(@distance + pace * seconds, shown.track.length)
  @is_playing = @distance < shown.track.length
}
