import test_tabs { css, wait }
import ../helpers { card, choose, chosen_rows, gauges, headline, open_castle, piece, rigging }

with test_tabs

test "the list nests each piece under its parent, with its weight or its load" {
  tab = open_castle()
  tab.click(piece("Sandbag of 2"))
  expect tab.texts(css("[aria-level='1']")) == ["Arm 1 59, sinks right"]
  expect tab.texts(css("[aria-level='2']")) == ["Arm 2 22, sinks left", "Arm 4 carries 37"]
  tab.click("Balance")
  expect tab.texts(css("[aria-level='3']"))
    == ["Observatory 5", "Arm 3 14, can’t level", "Arm 5 carries 14", "Arm 6 carries 23"]
}

test "the list scrolls to keep its highlight in view" {
  tab = open_castle()
  box = tab.bounding_box(rigging)
  for key in ["end", "home", "c"] {
    tab.press_in(rigging, key)
    wait(100ms)
    row = tab.bounding_box(css(".is-current"))
    expect box.y <= row.y + row.height / 2.0 <= box.y + box.height
  }
}

test "Delete cuts the sandbag that the arrows have reached, and then asks for another" {
  tab = open_castle()
  choose(tab, "Sandbag of 3")
  for name in ["Arm 3", "Great hall", "Sandbag of 5"] {
    tab.press("down")
    expect card(tab) == name and tab.is_disabled("Undo")
  }

  tab.press("delete")
  expect gauges(tab) == ["56 stone", "1,400 m"] and headline(tab) == "3 arms tilt."
  expect tab.is_visible(piece("Sandbag of 3")) and not tab.is_visible("Choose a sandbag to cut.")
  tab.press("delete")
  expect tab.is_visible("Choose a sandbag to cut.") and gauges(tab)[0] == "56 stone"
}

test "tabbing into the list chooses nothing, and End chooses the last row" {
  tab = open_castle()
  tab.press_in("Balance", "tab")
  expect tab.is_focused(rigging) and chosen_rows(tab).is_empty()
  tab.press("end")
  expect card(tab) == "Sandbag of 4"
  tab.press("delete")
  expect gauges(tab)[0] == "57 stone" and headline(tab) == "3 arms tilt."
  tab.press("b")
  expect headline(tab) == "Floating level."
  expect chosen_rows(tab).is_empty() and card(tab) == "At the top: Arm 1"
}
