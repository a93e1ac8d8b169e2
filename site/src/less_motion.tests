// The page on a device that asks for less motion.
import test_tabs { BrowserTab, becomes_true, css, wait }
import ./gestures {
  appears_finished, colors_near, current_title, drag_along, draw, is_row_in_sight, is_silver,
  open_rink, type_name,
}
import ./shapes { humps, line }

with test_tabs

fn open_still_rink() -> BrowserTab {
  tab = open_rink()
  tab.set_reduced_motion(true)
  tab
}

test "with less motion, a name appears finished, and stays so until she's asked to skate it" {
  set_time_limit(120s)
  tab = open_still_rink()
  type_name(tab, "Emma")
  expect tab.count(css("li")) == 29 and appears_finished(tab)
  before = tab.screen()
  wait(5s)
  expect tab.screen() == before and appears_finished(tab)

  tab.click("Skate again")
  expect tab.is_visible("Pause") and tab.count(css("li.ahead")) == 28
  expect becomes_true(30s, () => not is_row_in_sight(tab, "li:first-child"))
  expect is_row_in_sight(tab, "[aria-current]")
}

test "with less motion, a stroke appears just as she would have left it" {
  set_time_limit(120s)
  tab = open_rink()
  draw(tab, humps())
  wait(10s)

  // She ends at (6, 0), and her dress and her raised arms are painted above that.
  places = [(6.0, 1.3), (6.0, 2.0), (5.5, 2.3), (6.5, 2.3), (-3.0, 3.0), (3.0, 3.0)]
  skated = places.map(((x, y)) => colors_near(tab, x, y))
  tab.reload()
  tab.set_reduced_motion(true)
  draw(tab, humps())
  expect appears_finished(tab) and is_silver(tab, -3.0, 3.0) and is_silver(tab, 3.0, 3.0)
  expect places.map(((x, y)) => colors_near(tab, x, y)) == skated
}

test "the list goes back to its first row for a new figure, even the same one again" {
  set_time_limit(120s)
  tab = open_still_rink()
  type_name(tab, "Emma")
  tab.scroll_by(css("ol"), 0.0, 400.0)
  wait(1s)
  expect not is_row_in_sight(tab, "li:first-child")
  type_name(tab, each("Emma", "Dorothy"))
  expect appears_finished(tab)
}

test "she can be sent on from a move of a finished figure, and the list follows her" {
  set_time_limit(120s)
  tab = open_still_rink()
  type_name(tab, "Emma")
  tab.click(css("li:nth-child(12) button"))
  tab.click("Skate on")
  expect becomes_true(30s, () => not is_row_in_sight(tab, "li:first-child"))
  expect is_row_in_sight(tab, "[aria-current]")
}

test "less motion counts only if it's asked for when the figure is made" {
  set_time_limit(120s)
  tab = open_rink()
  type_name(tab, "Emma")
  tab.set_reduced_motion(true)
  wait(1s)
  expect tab.is_visible("Pause")

  type_name(tab, "Tom")
  tab.set_reduced_motion(false)
  wait(1s)
  expect appears_finished(tab)

  type_name(tab, "Ben")
  expect tab.is_visible("Pause") and current_title(tab).starts_with("Push")
}

test "a stroke that's let go over the list still shows its first row" {
  set_time_limit(120s)
  tab = open_still_rink()
  type_name(tab, "Emma")
  tab.scroll_by(css("ol"), 0.0, 400.0)
  wait(1s)
  expect not is_row_in_sight(tab, "li:first-child")
  drag_along(tab, line(List.filled_by(20, i => (F64(i) - 10.0, F64(i % 2) * 4.0))))
  tab.point_at(css("ol"), 100.0, 300.0)
  tab.pointer_up()
  wait(1s)
  expect tab.count(css("li")) > 40 and appears_finished(tab)
}
