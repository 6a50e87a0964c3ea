import test_tabs { css }
import ../helpers { gauges, headline, loads, open_castle, piece }

with test_tabs

test "Undo brings back a sandbag, and Redo cuts it again" {
  tab = open_castle()
  tab.click(piece("Sandbag of 6"))
  tab.click("Undo")
  expect gauges(tab)[0] == "61 stone" and tab.is_visible(piece("Sandbag of 6"))
  expect tab.is_disabled("Undo")
  tab.click("Redo")
  expect gauges(tab)[0] == "55 stone" and tab.is_disabled("Redo")
}

test "balancing a level castle leaves nothing to undo" {
  tab = open_castle()
  tab.click("Balance")
  expect tab.is_disabled("Undo")
}

test "starting over keeps the logbook, and can be undone" {
  tab = open_castle()
  tab.click(piece("Sandbag of 3"))
  tab.click("Balance")
  tab.click("Start over")
  tab.click(css("b", text: "Cascade"))
  expect loads(tab) == ["61", "45", "32", "21", "14", "6"] and tab.is_visible("1 of 6 visited")
  tab.click("Undo")
  expect headline(tab) == "Moored at the monastery."
}

test "the castle, its pivots and the logbook outlast a reload" {
  tab = open_castle()
  tab.click(piece("Sandbag of 3"))
  tab.click("Balance")
  tab.click(piece("Sandbag of 6"))
  tab.reload()
  expect loads(tab) == ["52", "21", "16", "31", "14", "17"]
  expect headline(tab) == "3 arms tilt." and tab.is_visible("1 of 6 visited")
}

test "two tabs share one castle, and neither can undo the other's work" {
  (first, second) = (open_castle(), open_castle())
  first.click(piece("Sandbag of 3"))
  second.click(piece("Sandbag of 6"))
  expect gauges(first)[0] == "52 stone" and gauges(second)[0] == "52 stone"
  expect first.is_disabled("Undo") and second.is_enabled("Undo")
}

test "saved text that can't be read gives a new castle" {
  tab = open_castle()
  tab.click(piece("Sandbag of 3"))
  tab.store(:local, "voyage", `{"tree": {"sandbag": [0, 99]}}`)
  tab.reload()
  expect gauges(tab) == ["61 stone", "900 m"]
}
