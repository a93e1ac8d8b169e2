import test_tabs { BrowserTab, css, wait }
import ./gestures {
  appears_finished, chosen_ice, draw, emma, emma_on_fresh, emma_on_pond, is_starting, open_rink,
  summaries_back, summary, type_name,
}
import ./shapes { circle }

with test_tabs

fn copied_moves(tab: BrowserTab) -> List<Text> {
  tab.click("Copy moves")
  (tab.copied() else "").lines().map(row => Text(row))
}

test "a first visit has worn ice, and choosing it again doesn't stop her" {
  set_time_limit(120s)
  tab = open_rink()
  expect chosen_ice(tab) == "Worn"
  type_name(tab, "Emma")
  wait(5s)
  ahead = tab.count(css("li.ahead"))
  tab.click("Worn")
  expect summary(tab) == emma and tab.is_visible("Pause")
  expect tab.count(css("li.ahead")) <= ahead < 28
}

test "on another ice she starts the same figure again, with the same turns" {
  set_time_limit(120s)
  tab = open_rink()
  type_name(tab, "Emma")
  worn_rows = tab.texts(css("li"))
  for (label, expected, rows) in [
    ("Pond", emma_on_pond, 39),
    ("Fresh", emma_on_fresh, 25),
    ("Worn", emma, 29),
  ] {
    wait(5s)
    tab.click(label)
    expect chosen_ice(tab) == label and summary(tab) == expected and tab.count(css("li")) == rows
    expect is_starting(tab) and tab.count(css("li.ahead")) == rows - 1
    turns = tab.texts(css("li .title")).filter(title => title.contains(" to "))
    expect turns.map(title => title.cut(' ').0).join(" ") == "Three Three Three Three Counter Three"
  }

  expect tab.texts(css("li")) == worn_rows
    and tab.is_disabled("Earlier")
    and tab.is_disabled("Later")
  tab.click("Pond")
  lines = copied_moves(tab)
  expect lines[2] == "2. Left forward outside, 7.3 m, counterclockwise"
  expect lines[3] == "3. Push from the left foot, slowed to 2.5 m/s"
}

test "on an empty rink only the ice changes, and new figures are skated on it" {
  set_time_limit(120s)
  tab = open_rink()
  tab.click("Pond")
  expect chosen_ice(tab) == "Pond" and tab.is_visible("Draw your signature here")
  expect summary(tab) == "None yet" and tab.stored_keys(:local) == []
  for label in ["Copy link", "Save picture", "Copy moves", "Forget", "Skate on", "Earlier"] {
    expect tab.is_disabled(label)
  }

  type_name(tab, "Tom")
  type_name(tab, "Ben")
  expect summaries_back(tab)
    == ["77 m · 13 edges · 2 turns · 10 pushes", "83 m · 22 edges · 8 turns · 11 pushes"]
}

test "a circle takes one push on fresh ice, two on worn and four on the pond" {
  set_time_limit(120s)
  tab = open_rink()
  tab.set_reduced_motion(true)
  tab.click("Fresh")
  draw(tab, circle(5.0))
  expect tab.texts(css("li .title")) == ["Push from the right foot", "Left forward outside"]
  for (label, ending) in [("Worn", " 2 pushes"), ("Pond", " 4 pushes")] {
    tab.click(label)
    expect summary(tab).ends_with(ending)
  }
}

test "if the device asks for less motion, the figure appears finished on its new ice" {
  set_time_limit(120s)
  tab = open_rink()
  tab.set_reduced_motion(true)
  type_name(tab, "Dorothy")
  tab.click(css("li:last-child button"))
  tab.click("Fresh")
  before = tab.screen()
  expect summary(tab) == "101 m · 24 edges · 15 turns · 5 pushes" and appears_finished(tab)
  wait(5s)
  expect tab.screen() == before
  lines = copied_moves(tab)
  expect lines.size == 45 and lines[44] == "44. Left backward outside, 11.5 m, clockwise"
}
