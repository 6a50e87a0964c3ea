import test_tabs { css }
import ../helpers { gauges, headline, loads, open_castle, piece }

with test_tabs

test "Undo brings back a sandbag, and Redo cuts it again" {
  tab = open_castle()
  tab.click(piece("Sandbag of 6"))
  tab.click("Undo")
  expect gauges(tab)[0] == "61 stone" and tab.is_visible(piece("Sandbag of 6"))
  expect tab.is_disabled("Undo")
  tab.click("Redo")
  expect gauges(tab)[0] == "55 stone" and tab.is_disabled("Redo")
}

test "balancing a level castle leaves nothing to undo" {
  tab = open_castle()
  tab.click("Balance")
  expect tab.is_disabled("Undo")
}

test "starting over keeps the logbook, and can be undone" {
  tab = open_castle()
  tab.click(piece("Sandbag of 3"))
  tab.click("Balance")
  tab.click("Start over")
  tab.click(css("b", text: "Cascade"))
  expect loads(tab) == ["61", "45", "32", "21", "14", "6"] and tab.is_visible("1 of 6 visited")
  tab.click("Undo")
  expect headline(tab) == "Moored at the monastery."
}
