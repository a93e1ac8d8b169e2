import test_tabs { BrowserTab, TestColor, becomes_true, css }
import ./gestures { drag_along, draw, has_groove, is_silver, open_rink, pixel_of }
import ./shapes { line }
import ./vector { Vector }

with test_tabs

const invitation = "Draw your signature here"

test "the empty rink invites a stroke, until one begins or a figure is there" {
  set_time_limit(120s)
  tab = open_rink()
  tab.resize(320, 568)
  rink = tab.bounding_box(css("canvas"))
  words = tab.bounding_box(css(".invitation"))
  expect tab.is_visible(invitation) and not tab.overflows_horizontally(css(".invitation"))
  expect words.y >= rink.y and words.y + words.height <= rink.y + rink.height + 0.5

  // This stroke begins on the words.
  drag_along(tab, line([(0.0, 0.0)]))
  expect not tab.is_visible(invitation)
  tab.pointer_up()
  expect tab.is_visible(invitation)
  draw(tab, line([(0.0, 0.0), (5.0, 0.0)]))
  expect not tab.is_visible(invitation) and tab.bounding_box(css("canvas")) == rink
}

fn color_of(tab: BrowserTab, x: F64, y: F64) -> TestColor {
  pixel = pixel_of(tab, Vector { x, y })
  tab.color_at(css("canvas"), pixel.x, pixel.y)
}

test "the near boards are solid, and hide neither the ice nor a line along them" {
  set_time_limit(120s)
  tab = open_rink()
  tab.set_reduced_motion(true)
  for step in 0..16 { expect color_of(tab, 5.0, -8.5 - 0.05 * F64(step)).r < 45 }
  boards = color_of(tab, 5.0, -9.9)
  expect boards.r > 55

  // She ends just above that place, and her reflection would fall on it.
  draw(tab, line([(-5.0, -10.0), (5.0, -10.0)]))
  expect is_silver(tab, -3.0, -8.6) and is_silver(tab, 1.0, -8.6)
  expect color_of(tab, 5.0, -9.9) == boards
}

// The colors at 80 places in a row, each 10 cm from the last.
fn colors_across(tab: BrowserTab) -> List<TestColor> {
  List.filled_by(80, i => color_of(tab, 0.1 * F64(i) - 4.0, -3.0))
}

fn gap(a: TestColor, b: TestColor) -> Int {
  (a.r - b.r).abs() + (a.g - b.g).abs() + (a.b - b.b).abs()
}

// How many of them are unlike the one before.
fn marks_among(colors: [TestColor]) -> Int {
  List.filled_by(colors.size - 1, i => gap(colors[i], colors[i + 1])).count(step => step > 8)
}

test "each ice has its own color, fresh ice is unmarked and the pond is rough, on a phone too" {
  set_time_limit(120s)
  tab = open_rink()
  tab.resize(each(320, 1280), 800)
  worn = colors_across(tab)
  tab.click("Fresh")
  fresh = colors_across(tab)
  tab.click("Pond")
  pond = colors_across(tab)
  expect marks_among(fresh) == 0 and marks_among(worn) <= 8 and marks_among(pond) >= 20
  for (one, other) in [(fresh, worn), (worn, pond), (pond, fresh)] {
    expect List.filled_by(80, i => gap(one[i], other[i])).sum() / 80 > 40
  }

  // Nothing on the ice is as bright as a tracing.
  expect (fresh + worn + pond).all(color => color.r < 110)
  tab.click("Worn")
  expect colors_across(tab) == worn
}

test "her tracing stands out on each ice" {
  set_time_limit(120s)
  tab = open_rink()
  tab.set_reduced_motion(true)
  draw(tab, line([(-9.0, 3.0), (9.0, 3.0)]))
  for label in ["Fresh", "Pond", "Worn"] {
    tab.click(label)
    for x in [-6.0, -3.0, 3.0] {
      expect has_groove(tab, x, 3.0) and not has_groove(tab, x, 4.0)
    }
  }
}

test "the rink is painted afresh for a sharper screen" {
  set_time_limit(120s)
  tab = open_rink()
  tab.click("Fresh")
  tab.resize(1920, 1200)
  expect becomes_true(5s, () => tab.attribute(css("canvas"), "width") != "1200")
  expect color_of(tab, 5.0, -9.9).r > 55 and color_of(tab, 13.0, -5.0).b > 90
}
