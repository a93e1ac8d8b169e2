import test_tabs { BrowserTab, TestColor, css }
import ./gestures { drag_along, draw, is_silver, open_rink, pixel_of }
import ./shapes { line }
import ./vector { Vector }

with test_tabs

const invitation = "Draw your signature here"

test "the empty rink invites a stroke, until one begins or a figure is there" {
  set_time_limit(120s)
  tab = open_rink()
  tab.resize(320, 568)
  rink = tab.bounding_box(css("canvas"))
  words = tab.bounding_box(css(".invitation"))
  expect tab.is_visible(invitation) and not tab.overflows_horizontally(css(".invitation"))
  expect words.y >= rink.y and words.y + words.height <= rink.y + rink.height + 0.5

  // This stroke begins on the words.
  drag_along(tab, line([(0.0, 0.0)]))
  expect not tab.is_visible(invitation)
  tab.pointer_up()
  expect tab.is_visible(invitation)
  draw(tab, line([(0.0, 0.0), (5.0, 0.0)]))
  expect not tab.is_visible(invitation) and tab.bounding_box(css("canvas")) == rink
}

fn color_of(tab: BrowserTab, x: F64, y: F64) -> TestColor {
  pixel = pixel_of(tab, Vector { x, y })
  tab.color_at(css("canvas"), pixel.x, pixel.y)
}

test "the near boards are solid, and hide neither the ice nor a line along them" {
  set_time_limit(120s)
  tab = open_rink()
  tab.set_reduced_motion(true)
  for step in 0..16 { expect color_of(tab, 5.0, -8.5 - 0.05 * F64(step)).r < 45 }
  boards = color_of(tab, 5.0, -9.9)
  expect boards.r > 55

  // She ends just above that place, and her reflection would fall on it.
  draw(tab, line([(-5.0, -10.0), (5.0, -10.0)]))
  expect is_silver(tab, -3.0, -8.6) and is_silver(tab, 1.0, -8.6)
  expect color_of(tab, 5.0, -9.9) == boards
}
