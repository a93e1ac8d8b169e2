import test_tabs
import ./gestures { copy_link, emma, open_rink, summary, type_name }

with test_tabs

test "a typed name is skated" {
  tab = open_rink()
  type_name(tab, "Lili")
  expect summary(tab).contains(" 2 turns")
}

test "a name that she can't write is explained, and leaves the ice alone" {
  tab = open_rink()
  before = summary(tab)
  tab.click("Skate it")
  expect tab.is_visible("Type a name first.")
  tab.type("A name to skate", "Zoë")
  expect not tab.is_visible("Type a name first.")
  tab.click("Skate it")
  expect tab.is_visible("She knows A to Z, but not “ë”. Try drawing it.")
  tab.type("A name to skate", "Bartholomew")
  tab.click("Skate it")
  expect tab.is_visible("The rink has room for 10 letters.") and summary(tab) == before
}

test "capitals and spaces around a name change nothing, but it's still a second figure" {
  set_time_limit(120s)
  tab = open_rink()
  for name in ["Emma", "  eMMA "] { type_name(tab, name) }
  address = copy_link(tab)
  expect summary(tab) == emma
  tab.click("Earlier")
  expect summary(tab) == emma and copy_link(tab) == address
  expect tab.is_disabled("Earlier") and tab.is_enabled("Later")
}

test "the humps of ten m's are so small that they get turns" {
  set_time_limit(120s)
  tab = open_rink()
  type_name(tab, "m".repeat(10))
  expect summary(tab) == "72 m · 56 edges · 38 turns · 10 pushes"
}
