import test_tabs
import ./gestures { open_rink, summary }

with test_tabs

test "a typed name is skated" {
  tab = open_rink()
  tab.type("A name to skate", "Lili")
  tab.press("enter")
  expect summary(tab).contains(" 2 turns")
}

test "a name that she can't write is explained, and leaves the ice alone" {
  tab = open_rink()
  before = summary(tab)
  tab.click("Skate it")
  expect tab.is_visible("Type a name first.")
  tab.type("A name to skate", "Zoë")
  expect not tab.is_visible("Type a name first.")
  tab.click("Skate it")
  expect tab.is_visible("She knows A to Z, but not “ë”. Try drawing it.")
  tab.type("A name to skate", "Bartholomew")
  tab.click("Skate it")
  expect tab.is_visible("The rink has room for 10 letters.") and summary(tab) == before
}
