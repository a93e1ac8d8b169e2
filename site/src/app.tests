// The layout, on a touch screen that's upright, on its side or wide.
import test_tabs { BoundingBox, BrowserTab, css, role, wait }
import ./gestures { chosen_ice, open_phone, summary, swipe_twice, tap_in_name }
import ./vector { Vector }

with test_tabs

// The header, the rink and the list are one above another, and none of them sticks out.
fn expect_one_column(tab: BrowserTab, width: Int, height: Int) {
  expect not tab.overflows_horizontally(css("html"))
    and not tab.overflows_horizontally(css("aside"))
  var bottom = F64.min_value()
  for part in ["main > header", "canvas", "aside"] {
    box = tab.bounding_box(css(part))
    expect box.x >= -0.5 and box.x + box.width <= F64(width) + 0.5 and box.y >= bottom
    bottom = box.y + box.height
  }

  // The whole rink fits on the screen, in its own shape, and nearly fills it one way or the other.
  rink = tab.bounding_box(css("canvas"))
  expect (rink.width / rink.height).is_near(1200.0 / 730.0, 0.01) and rink.height <= F64(height)
  expect rink.width >= 0.95 * F64(width) or rink.height >= 0.85 * F64(height)
}

test "the page fits a phone, with an empty list, a refusal or a long list" {
  set_time_limit(120s)
  (width, height) = each((320, 568), (390, 800), (800, 390))
  tab = open_phone(width, height)
  expect_one_column(tab, width, height)

  tap_in_name(tab, "Zoë")
  expect_one_column(tab, width, height)
  refusal = tab.bounding_box(role(:alert))
  expect refusal.x >= 0.0 and refusal.x + refusal.width <= F64(width)

  tap_in_name(tab, "Emma")
  expect summary(tab).contains(" 6 turns")
  expect_one_column(tab, width, height)
  expect not tab.overflows_horizontally(css("ol"))
  expect tab.bounding_boxes(css("li button")).all(row => row.height >= 40.0)
}

fn center_of(box: BoundingBox) -> Vector {
  Vector { x: box.x + box.width / 2.0, y: box.y + box.height / 2.0 }
}

// A page that's scrolled down would jump if a short list made it shorter.
test "the three buttons fit in a row, and never make the rink move" {
  set_time_limit(120s)
  (width, height) = each((320, 568), (800, 390), (1200, 700))
  tab = open_phone(width, height)
  swipe_twice(tab)
  tap_in_name(tab, "Emma")
  tab.scroll_by(css("h1"), 0.0, F64(height))
  wait(1s)
  (rink, buttons) = (tab.bounding_box(css("canvas")), tab.bounding_boxes(css(".controls button")))
  expect buttons.size == 3 and buttons.all(box => box.y == buttons[0].y)
  expect buttons.all(box => box.x >= 0.0 and box.x + box.width <= F64(width))

  for label in ["Pause", "Earlier", "Earlier", "Skate again", "Later", "Later"] {
    tab.tap(label)
    expect tab.bounding_box(css("canvas")) == rink

    // The look shrinks a button about its center while it's pressed.
    for i, box in tab.bounding_boxes(css(".controls button")) {
      expect center_of(box).distance(center_of(buttons[i])) < 0.01
    }
  }
}

test "the figure's four buttons fit, work by keyboard, and never make the rink move" {
  set_time_limit(120s)
  (width, height) = each((320, 568), (800, 390), (1200, 700))
  tab = open_phone(width, height)
  labels = ["Copy link", "Save picture", "Copy moves", "Forget"]

  // On an empty rink they do nothing.
  for label in labels { tab.press_in(label, "enter") }
  expect tab.copied() is none and tab.downloads().is_empty() and not tab.is_visible(role(:dialog))

  tap_in_name(tab, "Al")
  tab.focus("Forget")
  tab.focus("Later")
  tab.press("tab")
  expect tab.is_focused("Worn")
  rink = tab.bounding_box(css("canvas"))
  for label in labels {
    tab.press("tab")
    box = tab.bounding_box(label)
    expect tab.is_focused(label) and not tab.overflows_horizontally(label)
    expect box.x >= 0.0 and box.x + box.width <= F64(width) and not box.overlaps(rink)
    tab.press("enter")
    expect tab.bounding_box(css("canvas")) == rink
  }

  tab.press_in("Forget it", "space")
  expect summary(tab) == "None yet" and tab.bounding_box(css("canvas")) == rink
  expect tab.copied() is not none and tab.downloads().size == 1
}

// The widths are the rink's on a touch screen, from before there was a choice of ice.
test "the choice of ice fits, works by keyboard, and neither shrinks nor moves the rink" {
  set_time_limit(120s)
  (width, height, rink_width) = each((320, 568, 320.0), (800, 390, 577.0), (1200, 700, 772.4))
  tab = open_phone(width, height)
  tap_in_name(tab, "Al")
  tab.focus("Worn")
  rink = tab.bounding_box(css("canvas"))
  expect rink.width.is_near(rink_width, 0.1) and tab.name_of(css(".ice-choice")) == "Ice"
  for box in tab.bounding_boxes(css(".ice-choice label")) {
    expect box.height >= 44.0
    expect box.x >= 0.0 and box.x + box.width <= F64(width) and not box.overlaps(rink)
  }

  for (key, label) in [("right", "Pond"), ("left", "Worn"), ("left", "Fresh")] {
    before = summary(tab)
    tab.press(key)
    expect chosen_ice(tab) == label and tab.is_focused(label) and summary(tab) != before
    expect tab.bounding_box(css("canvas")) == rink
  }

  for label in ["Pond", "Worn", "Fresh"] {
    tab.tap(label)
    expect chosen_ice(tab) == label and tab.bounding_box(css("canvas")) == rink
    expect not tab.overflows_horizontally(css("html"))
  }
}
