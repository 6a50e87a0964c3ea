import test_tabs { css }
import ../helpers { open_castle, piece }

test "the list nests each piece under its parent, with its weight or its load" with test_tabs {
  tab = open_castle()
  tab.click(piece("Sandbag of 2"))
  expect tab.texts(css("[aria-level='1']")) == ["Arm 1 59, sinks right"]
  expect tab.texts(css("[aria-level='2']")) == ["Arm 2 22, sinks left", "Arm 4 carries 37"]
  tab.click("Balance")
  expect tab.texts(css("[aria-level='3']"))
    == ["Observatory 5", "Arm 3 14, can’t level", "Arm 5 carries 14", "Arm 6 carries 23"]
}
