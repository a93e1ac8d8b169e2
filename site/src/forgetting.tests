import test_tabs { BrowserTab, role, wait }
import ./gestures {
  appears_finished, copy_link, dash_text, drag_along, draw_dash, emma, forget, kept_figures,
  link_to, open_rink, summaries_back, summary, tom, type_name, unkept,
}
import ./shapes { crossings }
import ./vector { Vector }

with test_tabs

test "Forget asks, and then shows the figure before, or else the one after, or else none" {
  set_time_limit(120s)
  tab = open_rink()
  for name in ["Emma", "Tom", "Ben"] { type_name(tab, name) }
  ben = summary(tab)
  tab.click("Earlier")
  before = tab.screen()
  tab.click("Forget")
  expect tab.is_visible("Forget this figure?")
  tab.click("Keep it")
  expect tab.screen() == before

  forget(tab)
  expect summary(tab) == emma and appears_finished(tab)
  tab.click("Later")
  expect summary(tab) == ben
  tab.reload()
  expect summaries_back(tab) == [ben, emma]

  forget(tab)
  expect summary(tab) == ben and appears_finished(tab)
  tab.click("Skate again")
  forget(tab)
  expect tab.is_focused("Forget") and tab.stored_keys(:local) == []
  for _ in 0..2 {
    expect summary(tab) == "None yet" and tab.is_visible("Draw your signature here")
    for label in ["Copy link", "Save picture", "Copy moves", "Forget", "Earlier", "Later"] {
      expect tab.is_disabled(label)
    }

    tab.reload()
  }
}

test "only one copy of a name is forgotten, even if none could be saved" {
  set_time_limit(120s)
  tab = open_rink()
  tab.set_storage_full(each(false, true))
  for name in ["Emma", "Tom", "Emma"] { type_name(tab, name) }
  forget(tab)
  expect tab.is_disabled("Later") and summaries_back(tab) == [tom, emma]
}

test "a figure stays on another tab's ice when it's forgotten, and isn't saved again from there" {
  set_time_limit(120s)
  first = open_rink()
  type_name(first, "Emma")
  second = open_rink(copy_link(first))
  forget(first)
  expect summary(second) == emma and second.is_visible("Pause")
  type_name(second, "Tom")
  expect summaries_back(second) == [tom] and summary(first) == "None yet"
  first.reload()
  expect summaries_back(first) == [tom]
}

test "two tabs can both be asking whether to forget the same figure, and only it goes" {
  set_time_limit(120s)
  first = open_rink()
  for name in ["Emma", "Tom"] { type_name(first, name) }
  second = open_rink()
  for tab in [first, second] { tab.click("Forget") }
  for tab in [first, second] { tab.click("Forget it") }
  for tab in [first, second] { expect summaries_back(tab) == [emma] }
  expect first.stored_keys(:local).size == 1
}

test "a link that's pasted in while Forget asks isn't forgotten in the figure's place" {
  set_time_limit(120s)
  tab = open_rink()
  type_name(tab, "Emma")
  tab.click("Forget")
  tab.visit(link_to("Tom"))
  wait(1s)
  expect not tab.is_visible(role(:dialog)) and summaries_back(tab) == [tom, emma]
}

test "an eleventh figure, which two tabs left by saving at once, doesn't come back" {
  set_time_limit(120s)
  tab = open_rink()
  draw_dash(tab, 2)
  text = tab.stored(:local, tab.stored_keys(:local)[0])
  for number in 1..=10 { tab.store(:local, "figure/{number}", text) }
  forget(tab)
  tab.reload()
  expect summaries_back(tab).size == 9
}

// Chromium lets a site store this many characters, in its keys and their texts.
const quota = 5_242_880

// Fills the site's storage, all but `room` characters.
fn fill_storage(tab: BrowserTab, room: Int = 0) {
  tab.store(:local, "filler", "", is_heard: false)
  used = tab.stored_keys(:local).sum(key => key.size + (tab.stored(:local, key) else "").size)
  tab.store(:local, "filler", "x".repeat(quota - used - room), is_heard: false)
}

test "forgetting a figure to make room saves the one that's waiting" {
  set_time_limit(120s)
  tab = open_rink()
  type_name(tab, "Emma")
  fill_storage(tab)
  type_name(tab, "Tom")
  expect tab.is_visible(unkept)
  tab.click("Earlier")
  forget(tab)
  tab.reload()
  expect summary(tab) == tom and tab.is_disabled("Earlier")
}

test "whatever is waiting is saved once any tab forgets a figure, and no other is lost" {
  set_time_limit(120s)
  (has_choice, has_figure) = each((true, false), (false, true), (true, true))
  (dashes, is_other_tab) = (each(1, 9), each(false, true))
  tab = open_rink()
  var expected = List<Text>()
  for meters in 2..2 + dashes {
    tab.store(:local, "figure/{meters}", dash_text(F64(meters)))
    expected.push("{meters}")
  }

  type_name(tab, "Emma")
  fill_storage(tab)
  before = kept_figures(open_rink())
  tab.click("Earlier")
  if has_choice {
    tab.click("Pond")
    expected[dashes - 1] = "{dashes + 1} on Pond"
  }

  if has_figure {
    draw_dash(tab, 14)
    expected.push(if has_choice { "14 on Pond" } else { "14" })
  }

  expect kept_figures(open_rink()) == before
  tab.click(if has_figure { "Earlier" } else { "Later" })
  forgetter = if is_other_tab { open_rink() } else { tab }
  expect summary(forgetter) == emma
  forget(forgetter)
  expect kept_figures(open_rink()) == expected.reversed().join(", ")
}

test "forgetting a figure that's waiting doesn't first drop the oldest to save it" {
  set_time_limit(120s)
  tab = open_rink()
  for meters in 2..=11 { draw_dash(tab, meters) }
  before = kept_figures(open_rink())
  tab.set_storage_full(true)
  type_name(tab, "Tom")
  tab.set_storage_full(false)
  forget(tab)
  expect kept_figures(open_rink()) == before
}

test "a stroke that's finished while Forget asks withdraws the question, and nothing is erased" {
  set_time_limit(120s)
  tab = open_rink()
  type_name(tab, "Emma")
  drag_along(tab, [Vector { x: -5.0 }, Vector { x: 5.0 }])
  tab.press_in("Forget", "enter")
  expect tab.is_visible("Forget this figure?")
  tab.pointer_up()
  expect not tab.is_visible(role(:dialog)) and kept_figures(tab) == "10, 76"
  tab.reload()
  expect kept_figures(tab) == "10, 76"
  forget(tab)
  expect kept_figures(open_rink()) == "10"
}

test "a stroke that's ended at 400 meters while Forget asks withdraws the question" {
  set_time_limit(120s)
  tab = open_rink()
  type_name(tab, "Emma")
  drag_along(tab, crossings(16, from: 13.0))
  tab.press_in("Forget", "enter")

  // It has gone 390 meters, and the dialog is over the middle of the rink.
  tab.point_at(role(:dialog), 200.0, 20.0)
  expect not tab.is_visible(role(:dialog))
  tab.pointer_up()
  expect kept_figures(open_rink()).split(',').list().size == 2
}

test "Forget's question stands while its figure stays on the ice" {
  set_time_limit(120s)
  tab = open_rink()
  type_name(tab, "Emma")
  drag_along(tab, [Vector {}, Vector { x: 1.0 }])
  tab.press_in("Forget", "enter")
  tab.pointer_up()
  type_name(open_rink(), "Tom")
  tab.click("Forget it")
  expect summaries_back(open_rink()) == [tom]
}
