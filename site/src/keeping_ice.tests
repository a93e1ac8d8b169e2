// Each figure's ice, through steps, reloads, links and other tabs.
import test_tabs { BrowserTab, css, wait }
import ./gestures {
  appears_finished, chosen_ice, copy_link, emma, emma_on_fresh, emma_on_pond, forget, is_starting,
  open_rink, summaries_back, summary, tom, type_name, unkept,
}

with test_tabs

fn shows(tab: BrowserTab, expected: Str, ice: Str) -> Bool {
  summary(tab) == expected and chosen_ice(tab) == ice
}

test "each figure keeps its own ice and its place, and the control follows it" {
  set_time_limit(120s)
  tab = open_rink()
  for name in ["Emma", "Tom"] { type_name(tab, name) }
  tab.click("Earlier")
  tab.click("Pond")
  rows = tab.texts(css("li"))
  tab.click("Later")
  expect shows(tab, tom, "Worn")
  tab.reload()
  expect shows(tab, tom, "Worn") and tab.stored_keys(:local).size == 2
  tab.click("Earlier")
  expect shows(tab, emma_on_pond, "Pond") and tab.texts(css("li")) == rows

  type_name(tab, "Emma")
  tab.click("Fresh")
  tab.reload()
  expect shows(tab, emma_on_fresh, "Fresh") and appears_finished(tab)
  for (expected, ice) in [(tom, "Worn"), (emma_on_pond, "Pond"), ("None yet", "Pond")] {
    forget(tab)
    expect shows(tab, expected, ice)
  }

  tab.reload()
  expect shows(tab, "None yet", "Worn")
}

test "a link has the ice that the figure had when it was copied" {
  set_time_limit(120s)
  tab = open_rink()
  type_name(tab, "Emma")
  worn_link = copy_link(tab)
  tab.click("Pond")
  other = open_rink(copy_link(tab), browser: "other")
  expect shows(other, emma_on_pond, "Pond") and other.texts(css("li")) == tab.texts(css("li"))
  tab.visit(worn_link)
  expect shows(tab, emma, "Worn") and summaries_back(tab) == [emma, emma_on_pond]
}

test "a figure that was kept before there was a choice is on worn ice" {
  set_time_limit(120s)
  tab = open_rink()
  tab.click("Pond")
  tab.store(:local, "figure/1", "000c8HyoewDoBwp9a20b6919")
  expect shows(tab, "None yet", "Pond")
  tab.click("Earlier")
  expect summary(tab).starts_with("10 m") and chosen_ice(tab) == "Worn"
}

test "a choice of ice leaves another tab's rink alone, and the last choice is kept" {
  set_time_limit(120s)
  first = open_rink()
  type_name(first, "Emma")
  second = open_rink()
  first.click("Pond")
  expect shows(second, emma, "Worn") and appears_finished(second)

  // Nor does that tab's next save undo it.
  type_name(second, "Tom")
  expect summaries_back(second) == [tom, emma_on_pond]
  wait(3s)
  second.click("Fresh")
  expect shows(first, emma_on_pond, "Pond") and first.is_visible("Pause") and not is_starting(first)
  first.reload()
  expect summaries_back(first) == [tom, emma_on_fresh]
}

test "a choice of ice doesn't bring back a figure that another tab forgot, heard or not" {
  set_time_limit(120s)
  tab = open_rink()
  type_name(tab, "Emma")
  tab.store(:local, tab.stored_keys(:local)[0], none, is_heard: each(true, false))
  tab.click("Pond")
  expect shows(tab, emma_on_pond, "Pond") and is_starting(tab) and tab.stored_keys(:local) == []
  expect not tab.is_visible(unkept)
}

test "an ice that can't be saved gets a notice, loses no figure, and is saved when there's room" {
  set_time_limit(120s)
  tab = open_rink()
  for name in ["Tom", "Emma"] { type_name(tab, name) }
  tab.set_storage_full(true)
  for label in ["Fresh", "Worn", "Pond"] { tab.click(label) }
  expect tab.is_visible(unkept) and tab.count(css(".toast")) == 1
  for label in ["Earlier", "Later"] { tab.click(label) }
  expect shows(tab, emma_on_pond, "Pond") and summaries_back(open_rink()) == [emma, tom]

  tab.set_storage_full(false)
  tab.click("Earlier")
  forget(tab)
  tab.reload()
  expect summaries_back(tab) == [emma_on_pond]
}

test "a choice of ice that's waiting to be saved doesn't bring back a forgotten figure" {
  set_time_limit(120s)
  tab = open_rink()
  type_name(tab, "Emma")
  key = tab.stored_keys(:local)[0]
  type_name(tab, "Tom")
  tab.set_storage_full(true)
  for label in ["Earlier", "Pond", "Later"] { tab.click(label) }
  tab.set_storage_full(false)
  tab.store(:local, key, none, is_heard: false)
  forget(tab)
  expect summary(tab) == "None yet" and tab.stored_keys(:local) == []
}
