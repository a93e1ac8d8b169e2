// Going back and on through the figures that are kept.
import test_tabs { css, wait }
import ./gestures {
  appears_finished, drag_along, draw, draw_by_finger, draw_dash, emma, has_groove, is_row_in_sight,
  is_silver, open_phone, open_rink, summary, swipe_twice, tom, type_name,
}
import ./shapes { humps, line }

with test_tabs

test "a new figure goes after the newest, and a refused name adds none" {
  set_time_limit(120s)
  tab = open_rink()
  type_name(tab, "Emma")
  type_name(tab, "Tom")
  tab.click("Earlier")
  type_name(tab, "R2D2")
  expect summary(tab) == emma and tab.is_enabled("Later")
  type_name(tab, "Ben")
  expect tab.is_disabled("Later") and tab.is_visible("Pause")
  tab.click("Earlier")
  expect summary(tab) == tom
  tab.click("Earlier")
  expect summary(tab) == emma and tab.is_disabled("Earlier")
}

test "ten figures are kept, and a tap or a stroke that's given up drops none" {
  set_time_limit(120s)
  tab = open_rink()
  expect tab.is_disabled("Earlier") and tab.is_disabled("Later")
  draw_dash(tab, 2)
  expect tab.is_disabled("Earlier") and tab.is_disabled("Later")
  for meters in 3..=12 { draw_dash(tab, meters) }

  draw(tab, line([(5.0, 5.0)]))
  drag_along(tab, line([(-9.0, -5.0), (9.0, -5.0)]))
  tab.press("escape")
  tab.pointer_up()

  for meters in reverse 3..=11 {
    tab.press_in("Earlier", "enter")
    expect summary(tab).starts_with("{meters} m")
  }

  expect tab.is_disabled("Earlier") and tab.is_enabled("Later")
}

test "a figure comes back finished, even if she was in the middle of another" {
  set_time_limit(120s)
  tab = open_rink()
  draw(tab, humps())
  rows = tab.texts(css("li"))
  type_name(tab, "Emma")
  wait(1s)
  tab.click("Earlier")
  wait(2s)
  expect appears_finished(tab) and tab.texts(css("li")) == rows
  expect is_silver(tab, -3.0, 3.0) and is_silver(tab, 3.0, 3.0)
  tab.click("Skate again")
  expect tab.is_visible("Pause") and not is_silver(tab, 3.0, 3.0)
  tab.click("Later")
  expect appears_finished(tab) and summary(tab) == emma
}

test "a figure comes back with its list at the first row, wherever the last list was left" {
  set_time_limit(120s)
  tab = open_rink()
  for name in ["Emma", "Tom", "Sophia"] { type_name(tab, name) }
  tab.click(css("li:last-child button"))
  for _ in 0..2 {
    expect not is_row_in_sight(tab, "li:first-child")
    tab.click("Earlier")
    expect appears_finished(tab)
    tab.scroll_by(css("ol"), 0.0, 400.0)
    wait(1s)
  }
}

test "a keyboard user keeps their place at the first and last figure, and goes no further" {
  set_time_limit(120s)
  key = each("enter", "space")
  tab = open_rink()
  type_name(tab, "Emma")
  type_name(tab, "Tom")
  tab.focus("Earlier")
  for _ in 0..2 {
    tab.press(key)
    wait(1s)
    expect summary(tab) == emma and tab.is_disabled("Earlier") and tab.is_focused("Earlier")
  }

  tab.press("tab")
  expect tab.is_focused("Skate again")
  tab.press("tab")
  tab.press(key)
  expect summary(tab) == tom and tab.is_disabled("Later") and tab.is_focused("Later")

  // Pressing one that's disabled doesn't stop her.
  tab.press_in("Skate again", key)
  tab.press_in("Later", key)
  expect tab.is_visible("Pause")
}

test "a signature that's lost to two stray swipes can be brought back" {
  set_time_limit(120s)
  tab = open_phone(390, 800)
  draw_by_finger(tab, line([(-4.0, -6.0), (-4.0, 4.0), (4.0, 4.0)]))
  (signed, rows) = (summary(tab), tab.texts(css("li")))
  swipe_twice(tab)
  expect summary(tab).starts_with("2 m") and not has_groove(tab, -1.0, 4.0)

  for _ in 0..2 { tab.tap("Earlier") }
  expect summary(tab) == signed and tab.texts(css("li")) == rows
  expect appears_finished(tab) and has_groove(tab, -1.0, 4.0) and tab.is_disabled("Earlier")

  for _ in 0..2 { tab.tap("Later") }
  expect summary(tab).starts_with("2 m") and has_groove(tab, 5.5, -6.0) and tab.is_disabled("Later")
}
