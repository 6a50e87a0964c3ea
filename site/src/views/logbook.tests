import test_tabs { css }
import ../helpers { add_sandbag, headline, open_castle, piece }

with test_tabs

test "the logbook says how much to drop or add for each place" {
  tab = open_castle()
  expect tab.texts(css("#places .height"))
    == ["3,000 m", "2,400 m", "1,800 m", "1,200 m", "600 m", "0 m"]
  expect tab.texts(css("#places .way"))
    == ["drop 21", "drop 15", "drop 9", "drop 3", "add 3", "add 9"]
}

test "a place is visited only once the castle is level there, and only counts once" {
  tab = open_castle()
  tab.click(piece("Sandbag of 3"))
  expect tab.texts(css(".here .way")) == ["not level"] and tab.is_visible("0 of 6 visited")
  tab.click("Balance")
  tab.click("Balance")
  expect headline(tab) == "Moored at the monastery."
  expect tab.texts(css(".here .way")) == ["moored"] and tab.is_visible("1 of 6 visited")
  tab.click(piece("Sandbag of 1"))
  expect tab.attribute(css(".stamp"), "aria-label") == "Visited the monastery"
  expect tab.texts(css(".place.visited")) == ["1,200 m"]
}

test "one voyage can visit every place" {
  set_time_limit(120s)
  tab = open_castle()
  way_up: List<List<Int>> = [[3], [6], [1, 5], [2, 4]]
  for weights in way_up {
    for weight in weights { tab.click(piece("Sandbag of {weight}")) }
    tab.click("Balance")
  }

  expect headline(tab) == "Moored at the moon."
  way_down: List<List<Int>> = [[8, 8, 8], [5, 1]]
  for weights in way_down {
    for weight in weights { add_sandbag(tab, weight) }
    tab.click("Balance")
  }

  expect headline(tab) == "Moored at the village." and tab.is_visible("6 of 6 visited")
  expect tab.has_text(css("aside"), "From the village to the moon!")
}
