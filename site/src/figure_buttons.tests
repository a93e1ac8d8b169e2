import test_tabs { css, role, wait }
import ./gestures { emma, link_to, open_rink, type_name }

type RefusingCopier {}

RefusingCopier is Copier {
  fn write(self, _text: Str) -> Copier.write { :refused }
}

test "if the browser won't copy, the text is shown" with test_tabs, Copier = RefusingCopier {} {
  set_time_limit(120s)
  tab = open_rink()
  type_name(tab, "Emma")
  tab.press_in("Copy link", "enter")
  expect tab.is_focused(css("textarea")) and not tab.is_visible("Link copied.")
  expect tab.value(css("textarea")).ends_with(link_to("Emma"))
  tab.press("escape")
  expect not tab.is_visible(role(:dialog))
    and tab.is_focused("Copy link")
    and tab.is_visible("Pause")

  tab.click("Copy moves")
  text = tab.value(css("textarea"))
  expect text.lines().size == 30 and text.starts_with(emma) and not tab.is_visible("Moves copied.")
  tab.click("Close")
  expect not tab.is_visible(role(:dialog))
}

test "the moves are copied while she skates on" with test_tabs {
  set_time_limit(120s)
  tab = open_rink()
  type_name(tab, "Emma")
  wait(5s)
  ahead = tab.count(css("li.ahead"))
  tab.click("Copy moves")
  expect tab.is_visible("Moves copied.") and tab.is_visible("Pause") and tab.is_disabled("Earlier")
  expect tab.count(css("li.ahead")) <= ahead < 28

  text = tab.copied() else ""
  lines = text.split('\n').list()
  expect lines.size == 30 and lines[0] == emma

  // README.md shows these.
  expect lines[1..=6] == [
    "1. Push from the right foot, from rest",
    "2. Left forward outside, 12.0 m, counterclockwise",
    "3. Left forward inside, 3.0 m, clockwise",
    "4. Push from the left foot, slowed to 2.2 m/s",
    "5. Right forward outside, 3.8 m, clockwise",
    "6. Three turn to backward, on the right foot",
  ]
  expect lines[29] == "29. Right forward inside, 5.6 m, counterclockwise"
  details = tab.texts(css("li small"))
  for i, title in tab.texts(css("li .title")) {
    expect lines[i + 1] == "{i + 1}. {title}, {details[i]}"
  }
}
