import test_tabs { css, wait }
import ./gestures {
  current_title, drag_along, draw, draw_by_finger, emma, has_groove, is_gold, is_silver, open_phone,
  open_rink, pixel_of, slide_along, summary, type_name,
}
import ./shapes { circle, crossings, humps, line }

with test_tabs

const humps_summary = "19 m · 3 edges · 1 turn · 2 pushes"

test "a stroke is left as a silver tracing, where it was drawn" {
  tab = open_rink()
  draw(tab, humps())
  wait(10s)
  expect summary(tab) == humps_summary
  expect is_silver(tab, -3.0, 3.0) and is_silver(tab, 3.0, 3.0)
  expect not is_silver(tab, 0.0, 3.0) and not is_silver(tab, -3.0, -3.0)
}

test "the line is shown as it's drawn" {
  tab = open_rink()
  drag_along(tab, line([(-9.0, 2.0), (0.0, 2.0)]))
  expect is_gold(tab, -4.0, 2.0) and not is_gold(tab, 4.0, 2.0)
  pixel = pixel_of(tab, Vector { x: 9.0, y: 2.0 })
  tab.point_at(css("canvas"), pixel.x, pixel.y)
  expect is_gold(tab, -4.0, 2.0) and is_gold(tab, 4.0, 2.0)
}

test "a tap gets a hint, and keeps the figure" {
  tab = open_rink()
  draw(tab, humps())
  draw(tab, line([(5.0, 5.0)]))
  expect tab.is_visible("Hold down and draw a longer line for her to skate.")
  expect summary(tab) == humps_summary
}

test "Escape gives up a stroke, and brings the figure back" {
  tab = open_rink()
  draw(tab, humps())
  wait(10s)
  drag_along(tab, line([(-9.0, -5.0), (9.0, -5.0)]))
  expect not is_silver(tab, -3.0, 3.0)
  tab.press("escape")
  tab.pointer_up()
  expect summary(tab) == humps_summary and is_silver(tab, -3.0, 3.0)
}

test "a stroke that leaves the canvas stops short of the boards" {
  tab = open_rink()
  draw(tab, line([(0.0, 0.0), (17.0, 0.0)]))
  expect summary(tab).starts_with("14 m")
}

test "a second finger neither draws nor ends the first one's stroke" {
  tab = open_rink()
  [start, middle, end, palm] = line([(-5.0, 0.0), (0.0, 0.0), (5.0, 0.0), (8.0, -6.0)])
      .map(place => pixel_of(tab, place))
    else return
  tab.finger_down(css("canvas"), start.x, start.y)
  tab.finger_move(css("canvas"), middle.x, middle.y)
  tab.finger_down(css("canvas"), palm.x, palm.y, finger: 2)
  tab.finger_move(css("canvas"), palm.x + 40.0, palm.y, finger: 2)
  tab.finger_up(finger: 2)
  tab.finger_move(css("canvas"), end.x, end.y)
  tab.finger_up()
  expect summary(tab).starts_with("10 m") and summary(tab).ends_with("0 turns · 1 push")
}

test "a stroke that goes on and on is ended for the person" {
  tab = open_rink()
  drag_along(tab, crossings(20, rise: 1.0 / 3.0))
  expect tab.is_visible("That's 400 meters, which is all that she can skate in one go.")
  tab.pointer_up()
  expect summary(tab).contains(" 15 turns")
}

test "a stroke keeps its place on the ice if the window is resized while it's drawn" {
  set_time_limit(120s)
  tab = open_rink()
  tab.resize(1_400, 850)
  drag_along(tab, line([(-6.0, 0.0), (0.0, 0.0)]))
  tab.resize(1_000, 700)
  end = pixel_of(tab, Vector { x: 6.0 })
  tab.point_at(css("canvas"), end.x, end.y)
  tab.pointer_up()
  expect summary(tab) == "12 m · 2 edges · 0 turns · 1 push"
}

test "a touch that the browser cancels makes no figure, and the next finger can draw" {
  set_time_limit(120s)
  tab = open_rink()
  type_name(tab, "Emma")
  slide_along(tab, line([(-6.0, 0.0), (6.0, 0.0)]))
  tab.cancel_touch()
  expect summary(tab) == emma and tab.count(css(".toast")) == 0 and tab.is_disabled("Earlier")
  draw_by_finger(tab, line([(-5.0, 0.0), (5.0, 0.0)]))
  expect summary(tab).starts_with("10 m")
}

test "a finger draws on a phone's rink without scrolling the page, and can tap a move" {
  set_time_limit(120s)
  tab = open_phone(320, 568)
  top = tab.bounding_box(css("canvas")).y
  draw_by_finger(tab, line([(-4.0, -6.0), (-4.0, 4.0), (4.0, 4.0)]))
  expect summary(tab).starts_with("18 m") and summary(tab).contains(" 1 turn ")
  wait(10s)
  expect tab.bounding_box(css("canvas")).y == top
  expect has_groove(tab, -1.0, 4.0) and not has_groove(tab, -1.0, -4.0)
  tab.tap(css("li:first-child button"))
  expect current_title(tab).starts_with("Push") and not has_groove(tab, -1.0, 4.0)
}
