// A finger that trembles on a phone, where one pixel is 8 to 11 cm of ice.
import random
import test_tabs { BrowserTab, css }
import ./gestures { open_phone, pixel_of, summary }
import ./shapes { line }
import ./vector { Vector }

with test_tabs

type Tremble = along | across | at_random

// The pixels that the finger is from its spot, after each move.
fn offsets(way: Tremble, moves: Int) -> List<Vector> {
  var rng = random.new(1)
  List.filled_by(moves, i => match way {
    :along => Vector { x: F64((i + 1) % 2) }
    :across => Vector { y: F64((i + 1) % 2) }
    :at_random => Vector { x: F64(rng.below(3) - 1), y: F64(rng.below(3) - 1) }
  })
}

// It pauses at the second of the three corners. `finger_move` would split each move into eight.
fn draw_with_pause(tab: BrowserTab, corners: [(F64, F64)], pause: [Vector]) {
  pixels = line(corners).map(place => pixel_of(tab, place))
  for i, pixel in pixels[..2] + pause.map(offset => pixels[1] + offset) + pixels[2..] {
    tab.point_at(css("canvas"), pixel.x, pixel.y)
    if i == 0 { tab.pointer_down() }
  }

  tab.pointer_up()
}

test "a finger that trembles makes no turn in a level line" {
  set_time_limit(120s)
  tab = open_phone(each(390, 320), 800)
  pause = offsets(each(Tremble.along, Tremble.across, Tremble.at_random), each(10, 20, 200))
  draw_with_pause(tab, [(-6.0, 0.0), (0.0, 0.0), (6.0, 0.0)], pause)
  expect summary(tab).starts_with("12 m") and summary(tab).contains(" 0 turns ")
}

test "a finger that trembles at a sharp point leaves it one turn" {
  set_time_limit(120s)
  tab = open_phone(each(390, 320), 800)
  pause = offsets(each(Tremble.along, Tremble.across, Tremble.at_random), 20)
  draw_with_pause(tab, [(-3.0, 3.0), (0.0, -3.0), (3.0, 3.0)], pause)
  expect summary(tab).contains(" 1 turn ")
  expect tab.texts(css("li:last-child .title"))[0].contains(" backward ")
}
