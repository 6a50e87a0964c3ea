import test_tabs { css }
import ../helpers { add_sandbag, gauges, headline, loads, open_castle, piece }

with test_tabs

test "more sand brings the castle down, as far as the ground" {
  tab = open_castle()
  tab.click(piece("Chapel"))
  add_sandbag(tab, 3)
  expect loads(tab) == ["64", "24", "16", "40", "14", "26", "7"]
  tab.click("Balance")
  expect gauges(tab) == ["64 stone", "600 m"] and headline(tab) == "Moored at the windmill."
  add_sandbag(tab, 9)
  tab.click("Balance")
  expect gauges(tab) == ["73 stone", "0 m"] and headline(tab) == "Moored at the village."
}

test "the advice on a stuck arm works" {
  tab = open_castle()
  tab.click(piece("Sandbag of 2"))
  tab.click("Balance")
  expect tab.count(css(".tag")) == 1
  add_sandbag(tab, 1)
  tab.click("Balance")
  expect headline(tab) == "Floating level."
}
