import test_tabs { css, wait }
import ./helpers {
  card, card_sums, chandelier_loads, choose, cut_by_card, gauges, headline, loads, numbers,
  open_castle, piece, pivot_share, position, rigging, slope, start_over,
}

with test_tabs

test "each arm shows the sum of the weights that are drawn below it" {
  tab = open_castle()
  towers = ["Observatory", "Great hall", "Turret", "Keep", "Belfry", "Gatehouse", "Chapel"]
  expect towers.flat_map(name => tab.texts(piece(name))) == ["5", "7", "2", "10", "3", "8", "5"]
  for weight in 1..=6 {
    expect tab.texts(piece("Sandbag of {weight}")) == ["{weight}"]
  }

  expect loads(tab) == chandelier_loads
  expect gauges(tab) == ["61 stone", "900 m"]
  expect headline(tab) == "Floating level."
}

test "a snipped sandbag falls away, the arms above it tilt, and the castle rises" {
  set_time_limit(120s)
  tab = open_castle()
  tab.click(piece("Sandbag of 5"))
  expect loads(tab) == ["56", "19", "11", "37", "14", "23"]
  expect gauges(tab) == ["56 stone", "1,400 m"]
  expect headline(tab) == "3 arms tilt."
  expect tab.texts(css(".tilted .load")).sorted() == ["11", "19", "56"]
  expect tab.texts(css(".effect")) == ["5"]
  wait(5s)
  expect tab.count(css(".effect")) == 0
  expect slope(tab, "Arm 1") > 20.0 and slope(tab, "Arm 2") < -20.0 and slope(tab, "Arm 3") > 20.0
  expect slope(tab, "Arm 4") == 0.0
}

test "Balance slides the pivots until every arm is drawn level" {
  set_time_limit(120s)
  tab = open_castle()
  tab.click(piece("Sandbag of 5"))
  wait(2s)
  expect pivot_share(tab, "Arm 3") < 0.3
  tab.click("Balance")
  expect headline(tab) == "Floating level."
  wait(8s)
  for number in 1..=6 { expect slope(tab, "Arm {number}").abs() < 0.5 }
  expect pivot_share(tab, "Arm 1").is_near(37.0 / 56.0, 0.002)
  expect pivot_share(tab, "Arm 3").is_near(4.0 / 11.0, 0.002)
}

test "Balance marks the arm that it can't level, until that can be leveled" {
  tab = open_castle()
  tab.click(piece("Sandbag of 2"))
  expect tab.count(css(".tag")) == 0
  tab.click("Balance")
  expect headline(tab) == "1 arm can’t be leveled."
  expect tab.attribute(css(".tag"), "data-on") == "Arm 3"
  expect tab.texts(css(".stuck .load")) == ["14"]
  tab.click(piece("Sandbag of 5"))
  expect tab.count(css(".tag")) == 0
}

test "a marked arm is drawn with its heavy end lower, and its pivot at that end's bead" {
  set_time_limit(120s)
  tab = open_castle()
  tab.click(piece("Sandbag of 2"))
  expect pivot_share(tab, "Arm 3").is_near(1.0 / 4.0, 0.002)
  tab.click("Balance")
  wait(8s)
  expect card_sums(tab) == "12 × 1 > 2 × 5"
  expect tab.attribute(css(".tag"), "data-on") == "Arm 3" and slope(tab, "Arm 3") < -10.0
  for number in [1, 2, 4, 5, 6] { expect slope(tab, "Arm {number}").abs() < 0.5 }

  // The wire is arched, so its tilt moves the ends a little to one side.
  expect pivot_share(tab, "Arm 3").is_near(1.0 / 6.0, 0.02)
  bead = numbers(tab, "[data-name='Arm 3'] .wire + .bead", "transform")
  (x, y) = position(tab, "Arm 3")
  expect x.is_near(bead[0], 0.1) and y.is_near(bead[1], 0.1)
}

test "marks on either side are all tagged and counted, stop a mooring, and go with an Undo" {
  tab = open_castle()
  start_over(tab, "Counterweights")
  for weight in [4, 5] { cut_by_card(tab, "Sandbag of {weight}") }
  expect tab.count(css(".tag, .stuck")) == 0
  tab.click("Balance")
  expect headline(tab) == "2 arms can’t be leveled." and tab.count(css(".tag")) == 2
  for arm in ["Arm 2", "Arm 6"] { expect tab.count(css(".tag[data-on='{arm}']")) == 1 }
  expect tab.texts(css(".here .way")) == ["not level"] and tab.is_visible("0 of 6 visited")
  tab.click("Undo")
  expect tab.count(css(".tag, .stuck")) == 0
}

test "the picture names the chosen arm and each marked one, clear of the hooks and the grip" {
  set_time_limit(120s)
  tab = open_castle()
  if each(true, false) { tab.resize(360, 700) }
  choose(tab, "Keep")
  expect tab.count(css(".label")) == 0
  cut_by_card(tab, "Sandbag of 2")
  choose(tab, "Arm 3")
  expect tab.texts(css(".label text")) == ["Arm 3"]
  for _ in 0..2 { tab.click("Slide left") }
  expect tab.texts(css(".label text")) == ["Arm 3", "can’t level"]
  for name in ["Arm 3", "Arm 2"] {
    choose(tab, name)
    for _ in 0..3 {
      wait(700ms)
      for label in tab.bounding_boxes(css(".label")) {
        expect not tab.bounding_boxes(css(".eye, .grip, .medal")).any(box => box.overlaps(label))
      }
    }
  }

  expect tab.texts(css(".label text")) == ["Arm 2", "Arm 3", "can’t level"]
}

test "on a phone, the castle and its buttons fit on the first screen" {
  tab = open_castle()
  tab.resize(360, 700)
  expect not tab.overflows_horizontally(css("html"))
  bar = tab.bounding_box(css("main footer"))
  expect bar.y + bar.height <= 700.0
  for box in tab.bounding_boxes(css(".piece")) {
    expect box.x >= 0.0 and box.x + box.width <= 360.0 and not box.overlaps(bar)
  }
}

test "on a phone, the card comes straight after the picture, so a slide can be watched" {
  tab = open_castle()
  expect tab.texts(css("aside :is(h2, h3)")).last() == "At the top: Arm 1"
  tab.resize(360, 700)
  for _ in ["once it's narrowed", "when it's opened"] {
    wait(100ms)
    expect tab.texts(css("aside :is(h2, h3)"))[0] == "At the top: Arm 1"
    (sky, card) = (tab.bounding_box(css("main")), tab.bounding_box(css("#inspector")))
    expect 0.0 <= card.y - (sky.y + sky.height) <= 16.0
    expect card.y + card.height - tab.bounding_box(piece("Arm 1")).y <= 700.0
    tab.reload()
  }

  tab.press_in("Balance", "tab")
  expect tab.is_focused("Slide left")
}

test "and choosing, swapping or balancing doesn't scroll the picture away to the Rigging list" {
  set_time_limit(120s)
  tab = open_castle()
  tab.resize(390, 900)
  steps = [
    piece("Sandbag of 2"),
    piece("Arm 6"),
    "Slide left",
    "Balance",
    "Swap with",
    css(".place", text: "Arm 6, right end"),
  ]
  for step in steps {
    tab.click(step)
    wait(200ms)
    expect tab.bounding_box(css("main")).y == 0.0
    if step == steps[0] { continue }
    (list, row) = (tab.bounding_box(rigging), tab.bounding_box(css(".is-current")))
    expect list.y <= row.y + row.height / 2.0 <= list.y + list.height
  }
}

test "random clicks and keys never break the page" {
  set_time_limit(120s)
  open_castle().run_random_steps(60)
}

test "the towers' windows are dark at 1,600 m, and lit at 1,700 m" {
  set_time_limit(120s)
  tab = open_castle()
  for weight in [6, 1] { tab.click(piece("Sandbag of {weight}")) }
  wait(10s)
  expect gauges(tab) == ["54 stone", "1,600 m"] and tab.count(css(".dusk .mobile")) == 0
  tab.click("Undo")
  tab.click(piece("Sandbag of 2"))
  wait(10s)
  expect gauges(tab) == ["53 stone", "1,700 m"] and tab.count(css(".dusk .mobile")) == 1
}
