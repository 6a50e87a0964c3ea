import test_tabs { role }
import ../helpers { choose, gauges, headline, open_castle }

with test_tabs

test "the keys cut, balance, undo and redo" {
  tab = open_castle()
  choose(tab, "Sandbag of 1")
  tab.press("delete")
  expect gauges(tab)[0] == "60 stone"
  tab.focus("Blow")
  tab.press("b")
  expect headline(tab) == "Floating level."
  tab.press("ctrl+z")
  expect headline(tab) == "3 arms tilt."
  tab.press("ctrl+shift+z")
  expect headline(tab) == "Floating level."
}

test "a tower can't be cut loose" {
  tab = open_castle()
  choose(tab, "Keep")
  tab.press("delete")
  expect tab.is_visible("Only sandbags can be cut loose.") and gauges(tab)[0] == "61 stone"
}

test "the help opens and closes" {
  tab = open_castle()
  tab.click("How it works")
  expect tab.count(role(:dialog)) == 1
  tab.click("Back to the sky")
  expect tab.count(role(:dialog)) == 0
}
