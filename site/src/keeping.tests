// Figures that outlast a reload, and are shared between tabs.
import test_tabs { BrowserTab, css, wait }
import ./gestures {
  appears_finished, dash_text, draw_dash, emma, kept_figures, open_rink, summaries_back, summary,
  tom, type_name, unkept,
}

with test_tabs

const unreadable = "A figure that was kept can't be read."

test "after a reload the newest figure is on the ice, finished, and the others are before it" {
  set_time_limit(120s)
  tab = open_rink()
  type_name(tab, "Emma")
  type_name(tab, "Tom")
  rows = tab.texts(css("li"))
  wait(1s)
  tab.reload()
  expect summary(tab) == tom and tab.texts(css("li")) == rows
  expect appears_finished(tab) and tab.is_disabled("Later")
  expect not tab.is_visible(unreadable) and not tab.is_visible(unkept)
  expect summaries_back(tab) == [tom, emma]
}

test "the last ten outlast a closed tab, and no more are stored" {
  set_time_limit(120s)
  tab = open_rink()
  tab.store(:local, "another page's", "kept")
  for meters in 2..=12 { draw_dash(tab, meters) }
  expect tab.stored_keys(:local).count(key => key.starts_with("figure/")) == 10
  expect tab.stored(:local, "another page's") == "kept"
  tab.close()
  expect kept_figures(open_rink()) == "12, 11, 10, 9, 8, 7, 6, 5, 4, 3"
}

test "two tabs make one list, and leave each other's ice alone" {
  set_time_limit(120s)
  (first, second) = (open_rink(), open_rink())
  type_name(first, "Emma")
  expect summary(second) == "None yet" and second.is_enabled("Earlier")
  type_name(second, "Tom")
  wait(3s)
  ahead = second.count(css("li.ahead"))
  type_name(first, "Ben")
  ben = summary(first)
  expect summary(second) == tom and second.is_visible("Pause") and second.is_enabled("Later")
  expect second.count(css("li.ahead")) <= ahead < second.count(css("li")) - 1
  for tab in [first, second] {
    tab.reload()
    expect summaries_back(tab) == [ben, tom, emma]
  }
}

test "a figure stays on the ice when another tab makes ten newer ones" {
  set_time_limit(120s)
  (first, second) = (open_rink(), open_rink())
  type_name(first, "Emma")
  for meters in 2..=11 { draw_dash(second, meters) }
  expect summary(first) == emma and first.is_disabled("Earlier")
  first.click("Later")
  expect summary(first).starts_with("2 m") and first.is_disabled("Earlier")
}

test "a save that this tab never heard of isn't lost, even if its clock was far ahead" {
  set_time_limit(120s)
  tab = open_rink()
  draw_dash(tab, 2)
  tab.store(:local, "figure/99000000000000000", dash_text(3.0), is_heard: false)
  draw_dash(tab, 4)
  tab.reload()
  expect kept_figures(tab) == "4, 3, 2"
}

test "a tab that was frozen catches up when it's shown" {
  set_time_limit(120s)
  tab = open_rink()
  draw_dash(tab, 2)
  tab.hide()
  tab.store(:local, "figure/1", dash_text(3.0), is_heard: false)
  tab.show()
  expect kept_figures(tab) == "2, 3"
}

test "if the storage is full, the page says so once, and works as it did" {
  set_time_limit(120s)
  tab = open_rink()
  tab.set_storage_full(true)
  for (name, expected) in [("Emma", emma), ("Tom", tom)] {
    type_name(tab, name)
    expect summary(tab) == expected and tab.is_visible("Pause") and tab.is_visible(unkept)
  }

  expect tab.count(css(".toast")) == 1 and summaries_back(tab) == [tom, emma]

  // Once there's room, the next figure takes the others with it.
  tab.set_storage_full(false)
  draw_dash(tab, 2)
  tab.reload()
  expect kept_figures(tab) == "2, 83, 76"
}

test "the notice that figures won't be kept comes back only after saving has worked again" {
  set_time_limit(120s)
  tab = open_rink()
  tab.set_storage_full(true)
  type_name(tab, "Emma")
  expect tab.is_visible(unkept)
  tab.click("OK")
  type_name(tab, "Tom")
  expect summary(tab) == tom and tab.count(css(".toast")) == 0

  tab.set_storage_full(false)
  type_name(tab, "Ben")
  ben = summary(tab)
  expect tab.count(css(".toast")) == 0
  tab.set_storage_full(true)
  type_name(tab, "Dorothy")
  expect tab.is_visible(unkept)
  tab.reload()
  expect summaries_back(tab) == [ben, tom, emma]
}

test "a figure that couldn't be saved costs none that was" {
  set_time_limit(120s)
  tab = open_rink()
  for number in 2..=11 { tab.store(:local, "figure/{number}", dash_text(F64(number))) }
  tab.set_storage_full(true)
  draw_dash(tab, 12)
  expect kept_figures(tab) == "12, 11, 10, 9, 8, 7, 6, 5, 4, 3"
  tab.reload()
  expect kept_figures(tab) == "11, 10, 9, 8, 7, 6, 5, 4, 3, 2"
}

test "if what was saved can't be read, the page says so, opens empty, and can save again" {
  set_time_limit(120s)
  (key, text) = each(
    ("figure/1", "\{}"),
    ("figure/1", dash_text(1.0)),
    ("figure/01", dash_text(5.0)),
    ("figure/{Int.max_value()}", dash_text(5.0)),
  )
  tab = open_rink()
  tab.store(:local, key, text)
  tab.reload()
  expect tab.is_visible(unreadable) and summary(tab) == "None yet" and tab.is_disabled("Earlier")
  draw_dash(tab, 2)
  tab.reload()
  expect not tab.is_visible(unreadable) and kept_figures(tab) == "2"
}

test "a kept figure that can't be read loses no other" {
  set_time_limit(120s)
  tab = open_rink()
  for (number, text) in [(1, dash_text(2.0)), (2, dash_text(3.0)), (3, dash_text(4.0) + "0")] {
    tab.store(:local, "figure/{number}", text)
  }

  tab.reload()
  expect tab.is_visible(unreadable) and kept_figures(tab) == "3, 2"
}
