import test_tabs { css, wait }
import ../helpers { open_castle, piece, rigging }

with test_tabs

test "the list nests each piece under its parent, with its weight or its load" {
  tab = open_castle()
  tab.click(piece("Sandbag of 2"))
  expect tab.texts(css("[aria-level='1']")) == ["Arm 1 59, sinks right"]
  expect tab.texts(css("[aria-level='2']")) == ["Arm 2 22, sinks left", "Arm 4 carries 37"]
  tab.click("Balance")
  expect tab.texts(css("[aria-level='3']"))
    == ["Observatory 5", "Arm 3 14, can’t level", "Arm 5 carries 14", "Arm 6 carries 23"]
}

test "the list scrolls to keep its highlight in view" {
  tab = open_castle()
  box = tab.bounding_box(rigging)
  for key in ["end", "home", "c"] {
    tab.press_in(rigging, key)
    wait(100ms)
    row = tab.bounding_box(css(".is-current"))
    expect box.y <= row.y + row.height / 2.0 <= box.y + box.height
  }
}
