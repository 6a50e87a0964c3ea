import test_tabs { css, wait }
import ../helpers {
  add_sandbag, choose, cut_by_card, gauges, hang, headline, loads, open_castle, piece, slope,
  start_over, swap_with,
}

with test_tabs

test "more sand brings the castle down, as far as the ground" {
  tab = open_castle()
  tab.click(piece("Chapel"))
  add_sandbag(tab, 3)
  expect loads(tab) == ["64", "24", "16", "40", "14", "26", "7"]
  tab.click("Balance")
  expect gauges(tab) == ["64 stone", "600 m"] and headline(tab) == "Moored at the windmill."
  add_sandbag(tab, 9)
  tab.click("Balance")
  expect gauges(tab) == ["73 stone", "0 m"] and headline(tab) == "Moored at the village."
}

test "the advice on a marked arm works" {
  tab = open_castle()
  tab.click(piece("Sandbag of 2"))
  tab.click("Balance")
  expect tab.count(css(".label.marked")) == 1
  add_sandbag(tab, 1)
  tab.click("Balance")
  expect headline(tab) == "Floating level."
}

test "the status suggests removing a marked arm just when it has a bare end" {
  set_time_limit(120s)
  tab = open_castle()
  advice = css("#status span")
  start_over(tab, "Counterweights")
  for weight in [5, 1] { cut_by_card(tab, "Sandbag of {weight}") }
  expect tab.texts(advice) == ["Balance slides the pivots to suit the new loads."]
  choose(tab, "Gatehouse")
  add_sandbag(tab, 9)
  tab.click("Balance")
  expect headline(tab) == "2 arms can’t be leveled."
  expect tab.texts(advice)
    == ["Arm 2 has a bare end. Choose it and press Remove, or hang something there."]
  choose(tab, "Arm 2")
  tab.click("Remove")
  expect headline(tab) == "1 arm can’t be leveled."
  expect tab.texts(advice)
    == ["One end carries over 5 times the other. Hang more on the light end."]
}

test "the chimes start off, and the castle goes on moving once they're on" {
  tab = open_castle()
  expect tab.attribute("Chimes", "aria-pressed") == "false"
  tab.click("Chimes")
  expect tab.attribute("Chimes", "aria-pressed") == "true"
  tab.click(piece("Keep"))
  tab.click(piece("Sandbag of 3"))
  wait(1500ms)
  expect slope(tab, "Arm 1") > 10.0
}

test "with nothing chosen, new sandbags spread out" {
  tab = open_castle()
  for _ in 0..3 { add_sandbag(tab, 3) }
  expect loads(tab) == ["70", "30", "9", "6", "16", "40", "17", "23"]
  tab.click("Balance")
  expect headline(tab) == "Moored at the village."
}

test "a full castle says why it takes no more sand, but can still move and swap" {
  set_time_limit(120s)
  tab = open_castle()

  // There are 19 pieces. The first sandbag has a bare hook, and each of the others needs an arm.
  for _ in 0..16 { add_sandbag(tab, 1) }
  expect tab.count(css(".piece")) == 48 and gauges(tab)[0] == "76 stone"
  expect tab.is_visible("There’s no wire left. Cut a sandbag or remove a spare arm first.")
  hang(tab, "Chapel", "Under the balloon")
  expect tab.texts(css("#hook")) == ["Arm 1, right end"]
  choose(tab, "Turret")
  turret_hook = tab.texts(css("#hook"))
  choose(tab, "Keep")
  swap_with(tab, "Turret")
  expect tab.texts(css("#hook")) == turret_hook
  expect tab.count(css(".piece")) == 48 and gauges(tab)[0] == "76 stone"
}
