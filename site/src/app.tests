import test_tabs { css, wait }
import ./helpers {
  card, cut_by_card, gauges, headline, loads, open_castle, piece, pivot_share, slope, start_over,
}

with test_tabs

test "README.md's example goes from a snip to a mooring" {
  tab = open_castle()
  expect gauges(tab) == ["61 stone", "900 m"]
  expect tab.texts(css("#places li:nth-child(4) :is(b, .way)")) == ["monastery", "drop 3"]
  tab.click(piece("Sandbag of 3"))
  expect gauges(tab) == ["58 stone", "1,200 m"] and headline(tab) == "2 arms tilt."
  tab.click("Balance")
  expect headline(tab) == "Moored at the monastery." and tab.is_visible("1 of 6 visited")
}

test "a snipped sandbag falls away, the arms above it tilt, and the castle rises" {
  set_time_limit(120s)
  tab = open_castle()
  tab.click(piece("Sandbag of 5"))
  expect loads(tab) == ["56", "19", "11", "37", "14", "23"]
  expect gauges(tab) == ["56 stone", "1,400 m"]
  expect headline(tab) == "3 arms tilt."
  expect tab.texts(css(".tilted .load")).sorted() == ["11", "19", "56"]
  expect tab.texts(css(".effect")) == ["5"]
  wait(5s)
  expect tab.count(css(".effect")) == 0
  expect slope(tab, "Arm 1") > 20.0 and slope(tab, "Arm 2") < -20.0 and slope(tab, "Arm 3") > 20.0
  expect slope(tab, "Arm 4") == 0.0
}

test "Balance slides the pivots until every arm is drawn level" {
  set_time_limit(120s)
  tab = open_castle()
  tab.click(piece("Sandbag of 5"))
  wait(2s)
  expect pivot_share(tab, "Arm 3") < 0.3
  tab.click("Balance")
  expect headline(tab) == "Floating level."
  wait(8s)
  for number in 1..=6 { expect slope(tab, "Arm {number}").abs() < 0.5 }
  expect pivot_share(tab, "Arm 1").is_near(37.0 / 56.0, 0.002)
  expect pivot_share(tab, "Arm 3").is_near(4.0 / 11.0, 0.002)
}

test "Balance marks the arm that it can't level, until that can be leveled" {
  tab = open_castle()
  tab.click(piece("Sandbag of 2"))
  expect tab.count(css(".label.marked")) == 0
  tab.click("Balance")
  expect headline(tab) == "1 arm can’t be leveled."
  expect tab.attribute(css(".label.marked"), "data-on") == "Arm 3"
  expect tab.texts(css(".arm.marked .load")) == ["14"]
  tab.click(piece("Sandbag of 5"))
  expect tab.count(css(".label.marked")) == 0
}

test "marks on either side are all shown and counted, stop a mooring, and go with an Undo" {
  tab = open_castle()
  start_over(tab, "Counterweights")
  for weight in [4, 5] { cut_by_card(tab, "Sandbag of {weight}") }
  expect tab.count(css(".label.marked, .arm.marked")) == 0
  tab.click("Balance")
  expect headline(tab) == "2 arms can’t be leveled." and tab.count(css(".label.marked")) == 2
  for arm in ["Arm 2", "Arm 6"] { expect tab.count(css(".label.marked[data-on='{arm}']")) == 1 }
  expect tab.texts(css(".here .way")) == ["not level"] and tab.is_visible("0 of 6 visited")
  tab.click("Undo")
  expect tab.count(css(".label.marked, .arm.marked")) == 0
}

test "on a phone, the castle and its buttons fit on the first screen" {
  tab = open_castle()
  tab.resize(360, 700)
  expect not tab.overflows_horizontally(css("html"))
  bar = tab.bounding_box(css("main footer"))
  expect bar.y + bar.height <= 700.0
  for box in tab.bounding_boxes(css(".piece")) {
    expect box.x >= 0.0 and box.x + box.width <= 360.0 and not box.overlaps(bar)
  }
}

test "on a phone, the card comes straight after the picture, so a slide can be watched" {
  tab = open_castle()
  expect tab.texts(css("aside :is(h2, h3)")).last() == "At the top: Arm 1"
  tab.resize(360, 700)
  for _ in ["once it's narrowed", "when it's opened"] {
    wait(100ms)
    expect tab.texts(css("aside :is(h2, h3)"))[0] == "At the top: Arm 1"
    (sky, card) = (tab.bounding_box(css("main")), tab.bounding_box(css("#card")))
    expect 0.0 <= card.y - (sky.y + sky.height) <= 16.0
    expect card.y + card.height - tab.bounding_box(piece("Arm 1")).y <= 700.0
    tab.reload()
  }

  tab.press_in("Balance", "tab")
  expect tab.is_focused("Slide left")
}

test "random clicks and keys never break the page" {
  set_time_limit(120s)
  open_castle().run_random_steps(60)
}

test "the towers' windows are dark at 1,600 m, and lit at 1,700 m" {
  set_time_limit(120s)
  tab = open_castle()
  for weight in [6, 1] { tab.click(piece("Sandbag of {weight}")) }
  wait(10s)
  expect gauges(tab) == ["54 stone", "1,600 m"] and tab.count(css(".dusk .mobile")) == 0
  tab.click("Undo")
  tab.click(piece("Sandbag of 2"))
  wait(10s)
  expect gauges(tab) == ["53 stone", "1,700 m"] and tab.count(css(".dusk .mobile")) == 1
}
