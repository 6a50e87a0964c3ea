import test_tabs { css, open_tab }

with test_tabs

test "each arm shows the sum of the weights that are drawn below it" {
  tab = open_tab("/")
  expect tab.texts(css(".carved")) == ["5", "7", "2", "10", "3", "8", "5"]
  expect tab.texts(css(".stencil")) == ["3", "5", "2", "1", "6", "4"]
  expect tab.texts(css(".load")) == ["61", "24", "16", "37", "14", "23"]
}
