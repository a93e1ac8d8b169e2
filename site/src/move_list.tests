import test_tabs { BrowserTab, becomes_true, css, wait }
import ./figure_helpers { written }
import ./gestures {
  current_title, draw, draw_by_finger, has_groove, is_gold, is_row_in_sight, is_silver, open_phone,
  open_rink, scrolled, tap_in_name, type_name,
}
import ./shapes { humps, line }

with test_tabs

// On worn ice the first hump and its turn take 10,800 of the 16,250 that a push gives her to spend,
// and the second would take 9,300. So she pushes again partway round it.
const titles: List<Text> = [
  "Push from the left foot", "Right forward outside", "Three turn to backward",
  "Right backward inside", "Push from the right foot", "Left backward outside",
]

test "the moves are listed and numbered" {
  tab = open_rink()
  draw(tab, humps())
  expect tab.texts(css("li .title")) == titles
  expect tab.texts(css("li .place")) == ["1", "2", "3", "4", "5", "6"]
  expect tab.texts(css("li abbr")) == ["RFO", "RBI", "LBO"]
}

test "a long list has every one of the figure's moves, in order" {
  shown = written("Michelle")
  tab = open_rink()
  type_name(tab, "Michelle")
  expect shown.marks.size > 20
  expect tab.texts(css("li .title")) == shown.marks.map(mark => mark.move.title())
  expect tab.texts(css("li .place")) == List.filled_by(shown.marks.size, i => "{i + 1}")
}

// Half a meter out of the turn takes about 480. At its point she would have 535 to spare on the
// smaller 3, and 250 on the larger.
test "a push waits until she's out of a turn, unless she needs it to get there" {
  set_time_limit(120s)
  tab = open_rink()
  draw(tab, humps(radius: 4.75))
  expect tab.texts(css("li .title")) == titles
  expect tab.texts(css("li small"))[3] == "0.5 m, clockwise"
  draw(tab, humps(radius: 4.85))
  expect tab.texts(css("li .title"))[..6] == [
    "Push from the left foot", "Right forward outside", "Push from the right foot",
    "Left forward inside", "Three turn to backward", "Left backward outside",
  ]
}

test "she performs each listed move in turn" {
  set_time_limit(120s)
  tab = open_rink()
  draw(tab, humps())
  var seen = List<Text>()
  for _ in 0..90 {
    title = current_title(tab)
    if seen.last() != title { seen.push(title) }
    wait(100ms)
  }

  expect seen == titles
}

test "pointing at a move lights its mark, and clicking it takes her there" {
  set_time_limit(120s)
  tab = open_rink()
  draw(tab, humps())
  wait(10s)
  expect not is_gold(tab, -3.0, 3.0)
  tab.hover(css(".title", text: "Right forward outside"))
  expect is_gold(tab, -3.0, 3.0) and is_silver(tab, 3.0, 3.0)
  tab.click(css(".title", text: "Three turn to backward"))
  wait(3s)
  expect current_title(tab) == "Three turn to backward"
  expect is_silver(tab, -3.0, 3.0) and not is_silver(tab, 3.0, 3.0)
}

test "tabbing to a move lights its mark, and leaves the tracing whole" {
  set_time_limit(120s)
  tab = open_rink()
  draw(tab, humps())
  wait(10s)
  tab.press_in(css("li:first-child button"), "tab")
  expect is_gold(tab, -3.0, 3.0) and is_silver(tab, 3.0, 3.0)
}

test "a long list scrolls to keep up with her" {
  tab = open_rink()
  type_name(tab, "mum")
  wait(20s)
  expect scrolled(tab) > 0.0 and is_row_in_sight(tab, "[aria-current]", slack: 0.0)
}

// The ways to visit the list without choosing a move.
type Visit = mouse | finger | keyboard

test "while she stands still, the list stays where the person has put it" {
  set_time_limit(120s)
  (visit, has_finished) = (each(Visit.all), each(false, true))
  tab = open_rink()
  type_name(tab, "mum")
  tab.click(css("li:last-child button"))
  if has_finished {
    tab.click("Skate on")
    expect becomes_true(20s, () => tab.is_visible("Skate again"))
  }

  before = scrolled(tab)
  tab.scroll_by(css("ol"), 0.0, -300.0)
  wait(1s)
  chosen = scrolled(tab)
  expect chosen < before - 200.0

  match visit {
    :mouse => tab.hover(css("li:nth-child(12) button"))
    :finger => {
      tab.finger_down(css("li:nth-child(12) button"), 20.0, 20.0)
      tab.cancel_touch()
    }
    :keyboard => tab.focus(css("li:nth-child(12) button"))
  }

  tab.hover(css("h1"))
  tab.focus("A name to skate")
  wait(1s)
  expect scrolled(tab) == chosen
}

fn reach(tab: BrowserTab, target: Str, by_mouse: Bool) {
  if by_mouse { tab.hover(target) } else { tab.focus(target) }
}

// The first edge runs along the line's first side, and there are more moves than the list can show.
fn draw_comb(tab: BrowserTab) {
  teeth = List.filled_by(12, i => (F64(i) / 2.0, F64(i % 2) * -3.0))
  draw(tab, line([(-4.0, 0.0)]) + line(teeth))
}

test "by mouse or by keyboard, a row that's reached stays lit and in place until it's left" {
  set_time_limit(120s)
  by_mouse = each(true, false)
  tab = open_rink()
  draw_comb(tab)
  reach(tab, css("li:nth-child(2) button"), by_mouse)
  before = scrolled(tab)
  wait(16s)
  expect scrolled(tab) == before and is_gold(tab, -3.0, 0.0)

  reach(tab, "A name to skate", by_mouse)
  expect not is_gold(tab, -3.0, 0.0)
  expect becomes_true(5s, () => scrolled(tab) > before + 100.0)
}

test "on a phone the list keeps up with her, and the rink stays where it is" {
  set_time_limit(120s)
  tab = open_phone(320, 568)
  tap_in_name(tab, "mum")
  top = tab.bounding_box(css("canvas")).y
  wait(20s)
  expect scrolled(tab) > 0.0 and is_row_in_sight(tab, "[aria-current]", slack: 0.0)
  expect tab.bounding_box(css("canvas")).y == top
}

test "on a phone a long list can be swiped back to its first move" {
  set_time_limit(120s)
  tab = open_phone(390, 900)
  tap_in_name(tab, "mum")
  wait(40s)
  tab.tap("Pause")
  expect scrolled(tab) > 250.0
  for _ in 0..5 {
    tab.finger_down(css("ol"), 100.0, 20.0)
    tab.finger_move(css("ol"), 100.0, 220.0)
    tab.finger_up()
  }

  expect scrolled(tab) <= 0.0
  tab.tap(css("li:first-child button"))
  expect current_title(tab).starts_with("Push") and tab.count(css("li:not(.ahead)")) == 1
}

test "a move that was tapped isn't lit in the next figure" {
  set_time_limit(120s)
  tab = open_phone(800, 900)
  tap_in_name(tab, "mum")
  tab.tap(css("li:nth-child(2) button"))
  draw_by_finger(tab, line([(-4.0, 4.0), (4.0, 4.0)]))
  wait(10s)
  expect has_groove(tab, -3.0, 4.0) and not is_gold(tab, -3.0, 4.0)
}
