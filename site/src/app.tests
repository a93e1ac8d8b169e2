// The layout on a phone, upright and on its side.
import test_tabs { BoundingBox, BrowserTab, css, role, wait }
import ./gestures {
  appears_finished, chosen_ice, current_title, draw_by_finger, has_groove, is_gold, is_row_in_sight,
  open_phone, scrolled, summary,
}
import ./shapes { line }
import ./vector { Vector }

with test_tabs

fn skate_name(tab: BrowserTab, name: Str) {
  tab.type("A name to skate", name)
  tab.tap("Skate it")
}

// The header, the rink and the list are one above another, and none of them sticks out.
fn expect_one_column(tab: BrowserTab, width: Int, height: Int) {
  expect not tab.overflows_horizontally(css("html"))
    and not tab.overflows_horizontally(css("aside"))
  var bottom = F64.min_value()
  for part in ["main > header", "canvas", "aside"] {
    box = tab.bounding_box(css(part))
    expect box.x >= -0.5 and box.x + box.width <= F64(width) + 0.5 and box.y >= bottom
    bottom = box.y + box.height
  }

  // The whole rink fits on the screen, in its own shape, and nearly fills it one way or the other.
  rink = tab.bounding_box(css("canvas"))
  expect (rink.width / rink.height).is_near(1200.0 / 730.0, 0.01) and rink.height <= F64(height)
  expect rink.width >= 0.95 * F64(width) or rink.height >= 0.85 * F64(height)
}

test "the page fits a phone, with an empty list, a refusal or a long list" {
  set_time_limit(120s)
  (width, height) = each((320, 568), (390, 800), (800, 390))
  tab = open_phone(width, height)
  expect_one_column(tab, width, height)

  skate_name(tab, "Zoë")
  expect_one_column(tab, width, height)
  refusal = tab.bounding_box(role(:alert))
  expect refusal.x >= 0.0 and refusal.x + refusal.width <= F64(width)

  skate_name(tab, "Emma")
  expect summary(tab).contains(" 6 turns")
  expect_one_column(tab, width, height)
  expect not tab.overflows_horizontally(css("ol"))
  expect tab.bounding_boxes(css("li button")).all(row => row.height >= 40.0)
}

test "a finger draws on a phone's rink without scrolling the page, and can tap a move" {
  set_time_limit(120s)
  tab = open_phone(320, 568)
  top = tab.bounding_box(css("canvas")).y
  draw_by_finger(tab, line([(-4.0, -6.0), (-4.0, 4.0), (4.0, 4.0)]))
  expect summary(tab).starts_with("18 m") and summary(tab).contains(" 1 turn ")
  wait(10s)
  expect tab.bounding_box(css("canvas")).y == top
  expect has_groove(tab, -1.0, 4.0) and not has_groove(tab, -1.0, -4.0)
  tab.tap(css("li:first-child button"))
  expect current_title(tab).starts_with("Push") and not has_groove(tab, -1.0, 4.0)
}

test "on a phone the list keeps up with her, and the rink stays where it is" {
  set_time_limit(120s)
  tab = open_phone(320, 568)
  skate_name(tab, "mum")
  top = tab.bounding_box(css("canvas")).y
  wait(20s)
  expect scrolled(tab) > 0.0 and is_row_in_sight(tab, "[aria-current]", slack: 0.0)
  expect tab.bounding_box(css("canvas")).y == top
}

test "on a phone a long list can be swiped back to its first move" {
  set_time_limit(120s)
  tab = open_phone(390, 900)
  skate_name(tab, "mum")
  wait(40s)
  tab.tap("Pause")
  expect scrolled(tab) > 250.0
  for _ in 0..5 {
    tab.finger_down(css("ol"), 100.0, 20.0)
    tab.finger_move(css("ol"), 100.0, 220.0)
    tab.finger_up()
  }

  expect scrolled(tab) <= 0.0
  tab.tap(css("li:first-child button"))
  expect current_title(tab).starts_with("Push") and tab.count(css("li:not(.ahead)")) == 1
}

test "a move that was tapped isn't lit in the next figure" {
  set_time_limit(120s)
  tab = open_phone(800, 900)
  skate_name(tab, "mum")
  tab.tap(css("li:nth-child(2) button"))
  draw_by_finger(tab, line([(-4.0, 4.0), (4.0, 4.0)]))
  wait(10s)
  expect has_groove(tab, -3.0, 4.0) and not is_gold(tab, -3.0, 4.0)
}

fn swipe_twice(tab: BrowserTab) {
  draw_by_finger(tab, line([(0.0, -4.0), (0.0, -6.0)]))
  draw_by_finger(tab, line([(5.0, -6.0), (7.0, -6.0)]))
}

test "a signature that's lost to two stray swipes can be brought back" {
  set_time_limit(120s)
  tab = open_phone(390, 800)
  draw_by_finger(tab, line([(-4.0, -6.0), (-4.0, 4.0), (4.0, 4.0)]))
  (signed, rows) = (summary(tab), tab.texts(css("li")))
  swipe_twice(tab)
  expect summary(tab).starts_with("2 m") and not has_groove(tab, -1.0, 4.0)

  for _ in 0..2 { tab.tap("Earlier") }
  expect summary(tab) == signed and tab.texts(css("li")) == rows
  expect appears_finished(tab) and has_groove(tab, -1.0, 4.0) and tab.is_disabled("Earlier")

  for _ in 0..2 { tab.tap("Later") }
  expect summary(tab).starts_with("2 m") and has_groove(tab, 5.5, -6.0) and tab.is_disabled("Later")
}

fn center_of(box: BoundingBox) -> Vector {
  Vector { x: box.x + box.width / 2.0, y: box.y + box.height / 2.0 }
}

// A page that's scrolled down would jump if a short list made it shorter.
test "the three buttons fit in a row, and never make the rink move" {
  set_time_limit(120s)
  (width, height) = each((320, 568), (800, 390), (1200, 700))
  tab = open_phone(width, height)
  swipe_twice(tab)
  skate_name(tab, "Emma")
  tab.scroll_by(css("h1"), 0.0, F64(height))
  wait(1s)
  (rink, buttons) = (tab.bounding_box(css("canvas")), tab.bounding_boxes(css(".controls button")))
  expect buttons.size == 3 and buttons.all(box => box.y == buttons[0].y)
  expect buttons.all(box => box.x >= 0.0 and box.x + box.width <= F64(width))

  for label in ["Pause", "Earlier", "Earlier", "Skate again", "Later", "Later"] {
    tab.tap(label)
    expect tab.bounding_box(css("canvas")) == rink

    // The look shrinks a button about its center while it's pressed.
    for i, box in tab.bounding_boxes(css(".controls button")) {
      expect center_of(box).distance(center_of(buttons[i])) < 0.01
    }
  }
}

test "the figure's four buttons fit, work by keyboard, and never make the rink move" {
  set_time_limit(120s)
  (width, height) = each((320, 568), (800, 390), (1200, 700))
  tab = open_phone(width, height)
  labels = ["Copy link", "Save picture", "Copy moves", "Forget"]

  // On an empty rink they do nothing.
  for label in labels { tab.press_in(label, "enter") }
  expect tab.copied() is none and tab.downloads().is_empty() and not tab.is_visible(role(:dialog))

  skate_name(tab, "Al")
  tab.focus("Forget")
  tab.focus("Later")
  tab.press("tab")
  expect tab.is_focused("Worn")
  rink = tab.bounding_box(css("canvas"))
  for label in labels {
    tab.press("tab")
    box = tab.bounding_box(label)
    expect tab.is_focused(label) and not tab.overflows_horizontally(label)
    expect box.x >= 0.0 and box.x + box.width <= F64(width) and not box.overlaps(rink)
    tab.press("enter")
    expect tab.bounding_box(css("canvas")) == rink
  }

  tab.press_in("Forget it", "space")
  expect summary(tab) == "None yet" and tab.bounding_box(css("canvas")) == rink
  expect tab.copied() is not none and tab.downloads().size == 1
}

// The widths are the rink's on a touch screen, from before there was a choice of ice.
test "the choice of ice fits, works by keyboard, and neither shrinks nor moves the rink" {
  set_time_limit(120s)
  (width, height, rink_width) = each((320, 568, 320.0), (800, 390, 577.0), (1200, 700, 772.4))
  tab = open_phone(width, height)
  skate_name(tab, "Al")
  tab.focus("Worn")
  rink = tab.bounding_box(css("canvas"))
  expect rink.width.is_near(rink_width, 0.1) and tab.name_of(css(".ice-choice")) == "Ice"
  for box in tab.bounding_boxes(css(".ice-choice label")) {
    expect box.height >= 44.0
    expect box.x >= 0.0 and box.x + box.width <= F64(width) and not box.overlaps(rink)
  }

  for (key, label) in [("right", "Pond"), ("left", "Worn"), ("left", "Fresh")] {
    before = summary(tab)
    tab.press(key)
    expect chosen_ice(tab) == label and tab.is_focused(label) and summary(tab) != before
    expect tab.bounding_box(css("canvas")) == rink
  }

  for label in ["Pond", "Worn", "Fresh"] {
    tab.tap(label)
    expect chosen_ice(tab) == label and tab.bounding_box(css("canvas")) == rink
    expect not tab.overflows_horizontally(css("html"))
  }
}
