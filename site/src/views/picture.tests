import test_tabs { css, wait }
import ../helpers {
  card, click_at, gauges, halve, middle, number_on, open_castle, open_on_phone, start_over,
}

with test_tabs

test "a click on a sandbag's number cuts it, though the breeze has brought another up to it" {
  set_time_limit(4m)
  tab = open_castle()
  for name in ["Sandbag of 6", "Sandbag of 4"] {
    halve(tab, name)
    tab.click("Halve")
  }

  tab.reload()
  wait(74s)

  // Three sandbags have this name, and only the one under the Chapel is so close to another.
  twos = tab.bounding_boxes(css("[data-name='Sandbag of 2'] text")).map(middle)
  ones = tab.bounding_boxes(css("[data-name='Sandbag of 1'] text")).map(middle)
  close = twos.filter(two => ones.any(one => (one.0 - two.0).hypot(one.1 - two.1) < 40.0))
  expect close.size == 1
  click_at(tab, close[0])
  expect gauges(tab) == ["59 stone", "1,100 m"]
}

test "so does a click on the part of one that shows, after a gust" {
  set_time_limit(120s)
  tab = open_castle()
  start_over(tab, "Cascade")
  wait(9s)
  tab.click("Blow")
  wait(1800ms)

  // The Belfry has swung in front of the number, and Sandbag of 1 is just below.
  (x, y) = number_on(tab, "Sandbag of 3")
  click_at(tab, (x, y + 9.0))
  expect gauges(tab) == ["58 stone", "1,200 m"]
}

test "a tap on a tower's number chooses it, and doesn't cut the sandbag below" {
  tab = open_on_phone()
  click_at(tab, number_on(tab, "Belfry"), pointer: :finger)
  expect gauges(tab)[0] == "61 stone" and card(tab) == "Belfry"
}

test "a near miss still cuts a small sandbag, and a finger may miss by more" {
  set_time_limit(120s)
  tab = open_castle()
  wait(3s)
  (x, y) = number_on(tab, "Sandbag of 1")
  click_at(tab, (x - 38.0, y))
  expect gauges(tab)[0] == "61 stone"
  click_at(tab, (x - 22.0, y))
  expect gauges(tab) == ["60 stone", "1,000 m"]
  (left, top) = number_on(tab, "Sandbag of 2")
  click_at(tab, (left + 36.0, top), pointer: :finger)
  expect gauges(tab)[0] == "58 stone"
}
