import test_tabs { role, wait }
import ../helpers { click_at, gauges, middle, open_castle, piece }

with test_tabs

test "a click is separate if a key closed the menu, even at once and on the item's place" {
  set_time_limit(120s)
  tab = open_castle()
  wait(3s)
  tab.click("Sandbag")
  item = role(:menuitem, "5 stone")
  tab.hover(item)
  place = middle(tab.bounding_box(item))
  tab.press_in(item, "enter")
  click_at(tab, place)
  expect gauges(tab) == ["62 stone", "800 m"] and not tab.is_visible(piece("Sandbag of 4"))
}
