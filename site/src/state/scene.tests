import test_tabs { BrowserTab, css, wait }
import ../geometry/plan { size_of }
import ../helpers {
  chandelier_loads, choose, cut_by_card, gauges, halve, headline, loads, numbers, open_castle,
  open_with_reduced_motion, picture, piece, position, start_over,
}
import ../rules/branch { Tower }

with test_tabs

// In degrees, and positive when the piece has swung to the right.
fn swing(tab: BrowserTab, name: Str) -> F64 {
  -numbers(tab, "[data-name='{name}'] .body", "transform")[2]
}

test "the arms turn by themselves" {
  set_time_limit(120s)
  tab = open_castle()
  before = position(tab, "Chapel").0
  wait(5s)
  expect (position(tab, "Chapel").0 - before).abs() > 5.0
}

test "the arms keep still for someone who has asked for less motion" {
  set_time_limit(120s)
  tab = open_with_reduced_motion()
  before = position(tab, "Chapel")
  wait(2s)
  expect position(tab, "Chapel") == before
}

test "a click on a tower blows on it, and not on the far side of the castle" {
  tab = open_castle()
  tab.click(piece("Observatory"))
  wait(300ms)
  expect swing(tab, "Observatory") > 5.0 and swing(tab, "Chapel").abs() < 2.0
}

test "Puff blows once on the card's tower, whichever that is, and changes nothing" {
  set_time_limit(120s)
  tower = each(Tower.all)
  tab = open_castle()
  choose(tab, tower.title)
  (x, top) = position(tab, tower.title)
  (half_width, height) = size_of(:tower(tower))
  tab.click("Puff")
  expect tab.count(css(".effect > path")) == 1
  at = numbers(tab, ".effect", "transform")
  expect (at[0] - x).abs() < half_width and top < at[1] < top + height
  wait(300ms)
  expect swing(tab, tower.title) > 5.0
  expect gauges(tab)[0] == "61 stone" and tab.is_disabled("Undo")
}

test "a sweep through the air blows the way that it goes" {
  set_time_limit(120s)
  tab = open_castle()
  x = position(tab, "Observatory").0
  tab.point_at(picture, x, 40.0)
  tab.pointer_down()
  wait(5s)
  tab.point_at(picture, x - 10.0, 300.0)
  tab.pointer_up()
  wait(300ms)
  expect swing(tab, "Observatory") < -3.0
}

test "Blow reaches every tower, and changes no load" {
  tab = open_castle()
  tab.click("Blow")
  wait(400ms)
  expect swing(tab, "Observatory") > 5.0
  wait(700ms)
  expect swing(tab, "Chapel") > 5.0
  expect loads(tab) == chandelier_loads and headline(tab) == "Floating level."
}

test "the halves and their arm unreel, as any new pieces do" {
  set_time_limit(120s)
  tab = open_castle()
  start_over(tab, "Counterweights")
  for weight in [2, 3] { cut_by_card(tab, "Sandbag of {weight}") }
  halve(tab, "Sandbag of 5")
  names = ["Arm 3", "Sandbag of 3", "Sandbag of 2"]
  hook = numbers(tab, "[data-name='Arm 3'] .string.core", "d")
  for name in names { expect (position(tab, name).1 - hook[1]).abs() < 20.0 }
  wait(2s)
  arm = position(tab, "Arm 3")
  for name in names[1..] { expect position(tab, name).1 > arm.1 + 40.0 }
}

test "no sandbag falls for a halving, its Undo or its Redo, but a half that's cut does" {
  tab = open_castle()
  choose(tab, each("Sandbag of 6", "Sandbag of 5"))
  for button in ["Halve", "Undo", "Redo"] {
    tab.click(button)
    expect tab.count(css(".effect")) == 0
  }

  halve(tab, "Sandbag of 4")
  tab.click("Cut")
  expect tab.texts(css(".effect")) == ["2"]
}

test "sandbags fall on starting over, even with a castle that weighs the same" {
  tab = open_castle()
  halve(tab, "Sandbag of 6")
  start_over(tab, "Cascade")
  expect gauges(tab)[0] == "61 stone" and tab.count(css(".effect")) > 0
}
