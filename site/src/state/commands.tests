import test_tabs { css, role, wait }
import ../helpers {
  card, card_sums, choose, gauges, hang, headline, highlighted_row, open_castle, piece, rigging,
  swap_with, type_name,
}

with test_tabs

test "the keys cut, balance, undo and redo" {
  tab = open_castle()
  choose(tab, "Sandbag of 1")
  tab.press("delete")
  expect gauges(tab)[0] == "60 stone"
  tab.press("b")
  expect headline(tab) == "Floating level."
  tab.press("ctrl+z")
  expect headline(tab) == "3 arms tilt."
  tab.press("ctrl+shift+z")
  expect headline(tab) == "Floating level."
}

test "each key acts once, wherever the focus is" {
  set_time_limit(120s)
  place = each(rigging, css("#hook"), role(:button, "Blow"), role(:button, "Sandbag"))
  tab = open_castle()
  tab.press_in(place, "g")
  wait(1s)
  expect tab.count(css(".effect")) == 7
  choose(tab, "Sandbag of 1")
  tab.press_in(place, "delete")
  expect headline(tab) == "3 arms tilt." and not tab.is_visible("Choose a sandbag to cut.")
  tab.press_in(place, "b")
  expect headline(tab) == "Floating level."
  tab.press_in(place, "ctrl+z")
  expect headline(tab) == "3 arms tilt."
  tab.press_in(place, "ctrl+z")
  tab.press_in(place, "ctrl+shift+z")
  expect headline(tab) == "3 arms tilt."
  tab.press_in(place, "?")
  expect tab.count(role(:dialog)) == 1
}

test "B balances right after a move, and doesn't open the list of hooks again" {
  tab = open_castle()
  hang(tab, "Sandbag of 3", "Under the keep")
  expect tab.is_focused(css("#hook")) and headline(tab) == "4 arms tilt."
  tab.press("b")
  expect headline(tab) == "Floating level." and tab.count(role(:option)) == 0
  expect tab.is_focused(css("#hook"))
}

test "B balances right after a swap, and doesn't open the menu again" {
  tab = open_castle()
  choose(tab, "Arm 3")
  swap_with(tab, "Keep")
  tab.press("b")
  expect headline(tab) == "Floating level." and tab.count(role(:menuitem)) == 0
}

test "a shortcut works straight after another, or after a letter and a pause" {
  set_time_limit(120s)
  tab = open_castle()
  tab.click(piece("Sandbag of 1"))
  for key in ["g", "b"] { tab.press_in(rigging, key) }
  expect headline(tab) == "Floating level." and tab.count(css(".effect > path")) > 0
  for key in ["k", "ctrl+z", "k"] { tab.press(key) }
  expect headline(tab) == "3 arms tilt."
  wait(1100ms)
  for key in ["b", "k", "?"] { tab.press(key) }
  tab.click("Back to the sky")
  expect headline(tab) == "Floating level."
}

test "with nothing to undo or redo, those keys leave the same piece chosen" {
  tab = open_castle()
  choose(tab, "Keep")
  for key in ["ctrl+z", "ctrl+shift+z"] { tab.press(key) }
  expect card(tab) == "Keep"
}

test "the brackets slide only a chosen arm, once, wherever the focus is" {
  set_time_limit(120s)
  tab = open_castle()
  tab.press("[")
  expect tab.is_visible("Choose an arm to slide its pivot.")
  choose(tab, "Keep")
  tab.press("]")
  expect tab.is_disabled("Undo")

  // A bracket isn't part of the name that's just been typed.
  type_name(tab, "arm 3]")
  expect card(tab) == "Arm 3" and card_sums(tab) == "12 × 5 > 4 × 11"
  for place in [css("#hook"), role(:button, "Swap with"), role(:button, "Blow")] {
    tab.press_in(place, "[")
    expect card_sums(tab) == "12 × 1 = 4 × 3" and tab.count(role(:option)) == 0
    tab.press_in(place, "]")
  }
}

test "a bracket that's typed with Option or AltGr slides too" {
  tab = open_castle()
  choose(tab, "Arm 3")
  for key in ["alt+]", "ctrl+alt+]", "ctrl+]"] { tab.press(key) }
  expect card_sums(tab) == "12 × 3 > 4 × 5"
}

test "a tower can't be cut loose" {
  tab = open_castle()
  choose(tab, "Keep")
  tab.press("delete")
  expect tab.is_visible("Only sandbags can be cut loose.") and gauges(tab)[0] == "61 stone"
}

test "B and G don't lose my place in the list" {
  tab = open_castle()
  tab.click(piece("Sandbag of 1"))
  choose(tab, "Sandbag of 3")
  tab.press("b")
  expect headline(tab) == "Floating level." and gauges(tab)[0] == "60 stone"
  expect card(tab) == "Sandbag of 3"
  tab.press("g")
  expect tab.count(css(".effect > path")) > 0 and card(tab) == "Sandbag of 3"
  tab.press("down")
  expect card(tab) == "Arm 3"
}

test "no shortcut moves the highlight, or counts toward the name that's typed next" {
  set_time_limit(120s)
  tab = open_castle()
  for command in list {
    choose(tab, "Turret")
    tab.press(command.keys.replace("mod", "ctrl"))
    if command.id == :help { tab.click("Back to the sky") }
    expect highlighted_row(tab) == "Turret 2" and card(tab) == "Turret"
    tab.press_in(rigging, "k")
    expect highlighted_row(tab) == "Keep 10"
  }
}

test "when B chooses an arm that it can't level, the highlight is there too" {
  tab = open_castle()
  tab.click(piece("Sandbag of 2"))
  choose(tab, "Arm 2")

  // Left folds the arm away, and the second B finds it already chosen.
  tab.press("left")
  for _ in 0..2 {
    tab.press("b")
    expect card(tab) == "Arm 3" and highlighted_row(tab) == "Arm 3 14, can’t level"
  }
}
