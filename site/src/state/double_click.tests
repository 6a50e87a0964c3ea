import test_tabs { BrowserTab, css, role, wait }
import ../helpers {
  Pointer, add_sandbag, choose, click_at, gauges, loads, middle, number_on, open_castle, open_for,
  piece,
}

with test_tabs

test "a double click on 5 stone adds one sandbag, and doesn't snip the one behind the menu" {
  set_time_limit(120s)
  tab = open_castle()
  wait(3s)
  tab.click("Sandbag")
  tab.double_click(role(:menuitem, "5 stone"))
  expect gauges(tab) == ["66 stone", "400 m"] and tab.is_visible(piece("Sandbag of 4"))
  expect loads(tab) == ["66", "24", "16", "42", "19", "23"]
  tab.click("Undo")
  expect gauges(tab)[0] == "61 stone" and tab.is_disabled("Undo")
}

// All that a stray click could change. A puff draws an effect, and a button takes the focus.
fn state_of(tab: BrowserTab) -> (Text, Text?, Int, List<Text>) {
  (tab.screen(), tab.stored(:local, "voyage"), tab.count(css(".effect")), tab.texts(css(":focus")))
}

// The second press is a little to one side, as a hand's is.
fn expect_double_to_act_once(tab: BrowserTab, target: Str, pointer: Pointer) {
  tab.hover(target)
  (x, y) = middle(tab.bounding_box(target))
  if pointer == :finger { tab.tap(target) } else { tab.click(target) }
  wait(200ms)
  after_one = state_of(tab)
  click_at(tab, (x + 6.0, y - 4.0), pointer: pointer)
  expect state_of(tab) == after_one
}

test "the second half of a double click on any menu's item does nothing, whatever is behind it" {
  set_time_limit(4m)
  pointer = each(Pointer.all)
  tab = open_for(pointer)
  for menu in ["Sandbag", "Start over", css("#hook"), "Swap with"] {
    for third in 1..=3 {
      choose(tab, "Sandbag of 3")
      tab.click(menu)
      number = third * tab.count(css("[role=menuitem], [role=option]")) / 3
      item = css(":nth-child({number} of [role=menuitem], [role=option])")
      expect_double_to_act_once(tab, item, pointer)
      if tab.is_enabled("Undo") { tab.click("Undo") }
    }
  }
}

test "a double click on the button that closes the help, or a warning, acts only once" {
  set_time_limit(120s)
  (key, button) = each(("?", "Back to the sky"), ("delete", css(".toast button")))
  tab = open_castle()
  tab.resize(900, 700)
  tab.press(key)
  wait(300ms)
  expect_double_to_act_once(tab, button, :mouse)
}

test "a click after one on a menu's item snips, if it's later or somewhere else" {
  set_time_limit(120s)
  tab = open_castle()
  wait(3s)
  add_sandbag(tab, 5)
  if each(true, false) {
    wait(1s)
    click_at(tab, number_on(tab, "Sandbag of 4"))
    expect gauges(tab) == ["62 stone", "800 m"]
  } else {
    click_at(tab, number_on(tab, "Sandbag of 6"))
    expect gauges(tab) == ["60 stone", "1,000 m"]
  }
}

test "quick clicks on two sandbags snip both" {
  tab = open_castle()
  tab.click(piece("Sandbag of 3"))
  wait(200ms)
  tab.click(piece("Sandbag of 6"))
  expect gauges(tab) == ["52 stone", "1,800 m"]
}

test "a click is separate if a key closed the menu, even at once and on the item's place" {
  set_time_limit(120s)
  tab = open_castle()
  wait(3s)
  tab.click("Sandbag")
  item = role(:menuitem, "5 stone")
  tab.hover(item)
  place = middle(tab.bounding_box(item))
  tab.press_in(item, "enter")
  click_at(tab, place)
  expect gauges(tab) == ["62 stone", "800 m"] and not tab.is_visible(piece("Sandbag of 4"))
}
