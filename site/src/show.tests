import test_tabs { BrowserTab, becomes_true, css, wait }
import ./gestures { colors_near, drag_along, draw, is_gold, is_silver, open_rink, summary }
import ./shapes { circle, humps, line }
import ./vector { Vector }

with test_tabs

test "the tracing appears only as she skates it" {
  tab = open_rink()
  draw(tab, humps())
  expect not is_silver(tab, -3.0, 3.0)
  wait(3s)
  expect is_silver(tab, -3.0, 3.0) and not is_silver(tab, 3.0, 3.0)
  wait(7s)
  expect is_silver(tab, 3.0, 3.0)
}

test "after a move is clicked, she can skate on and finish the tracing" {
  set_time_limit(120s)
  tab = open_rink()
  draw(tab, humps())
  wait(10s)
  tab.click(css(".title", text: "Three turn to backward"))
  expect not is_silver(tab, 3.0, 3.0)
  tab.click("Skate on")
  expect is_silver(tab, -3.0, 3.0)
  wait(6s)
  expect is_silver(tab, 3.0, 3.0)
}

test "she can be paused, and sent round again once she has finished" {
  set_time_limit(120s)
  tab = open_rink()
  expect tab.is_disabled("Skate on")
  draw(tab, humps())
  wait(3s)
  tab.click("Pause")
  wait(7s)
  expect not is_silver(tab, 3.0, 3.0)
  tab.click("Skate on")
  wait(7s)
  expect is_silver(tab, 3.0, 3.0)
  tab.click("Skate again")
  expect not is_silver(tab, -3.0, 3.0) and tab.is_visible("Pause")
}

// The first hump runs from (-6, 0) over (-3, 3), and after a second she's short of its top.
test "the whole of the move that she's paused in is lit, until she skates on" {
  set_time_limit(120s)
  tab = open_rink()
  draw(tab, humps())
  wait(1s)
  tab.click("Pause")
  (behind, ahead, second_hump) = (humps()[3], humps()[24], humps()[45])
  expect [behind, humps()[15], ahead].all(place => is_gold(tab, place.x, place.y))
  expect not is_gold(tab, second_hump.x, second_hump.y)
  tab.click("Skate on")
  expect not [behind, ahead, second_hump].any(place => is_gold(tab, place.x, place.y))
  expect is_silver(tab, behind.x, behind.y) and not is_silver(tab, ahead.x, ahead.y)
}

// A push would carry her 18 meters at 2 m/s or more.
test "she coasts all the way to the end" {
  set_time_limit(120s)
  tab = open_rink()
  draw(tab, line([(-9.5, 0.0), (9.5, 0.0)]))
  expect summary(tab).starts_with("19 m") and summary(tab).ends_with("0 turns · 1 push")
  expect becomes_true(15s, () => tab.is_visible("Skate again"))
  expect is_silver(tab, 8.5, 0.0)
}

// What a person can do to a figure, short of replacing it.
type Step = click_move | enter_move | play_or_pause | tap_rink | give_up_stroke

fn take_step(tab: BrowserTab, step: Step) {
  match step {
    :click_move => tab.click(css("li:nth-child(3) button"))
    :enter_move => tab.press_in(css("li:last-child button"), "enter")
    :play_or_pause => tab.click(css(".play"))
    :tap_rink => draw(tab, line([(5.0, 5.0)]))
    :give_up_stroke => {
      drag_along(tab, line([(-9.0, -5.0), (9.0, -5.0)]))
      tab.press("escape")
      tab.pointer_up()
    }
  }
}

test "whatever is done to a figure, its whole tracing is at most one press away" {
  set_time_limit(120s)
  has_finished = each(false, true)
  tab = open_rink()
  for step in Step.all {
    draw(tab, line([(-2.0, -1.0), (-2.0, 2.0), (2.0, 2.0)]))
    if has_finished { wait(6s) }
    take_step(tab, step)
    if tab.is_visible("Skate on") { tab.click("Skate on") }
    tab.hover(css("h1"))
    wait(6s)
    expect tab.count(css("li.ahead")) == 0 and is_silver(tab, 0.5, 2.0)
  }
}

fn is_dress(tab: BrowserTab, x: F64, y: F64) -> Bool {
  colors_near(tab, x, y).any(color => color.r > 220 and color.g < 120)
}

// Her first edge begins at about (2.9, 0.7), and her waist is painted 1.3 meters up the picture.
test "she's painted leaning into her circle, whichever way it runs" {
  set_time_limit(120s)
  side = each(1.0, -1.0)
  tab = open_rink()
  draw(tab, circle(3.0).map(point => Vector { ..point, x: side * point.x }))
  tab.click(css("li:nth-child(2) button"))
  expect is_dress(tab, side * 2.45, 2.0)
  expect not is_dress(tab, side * 2.9, 2.0) and not is_dress(tab, side * 3.35, 2.0)
}
