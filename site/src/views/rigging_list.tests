import random
import test_tabs { BrowserTab, css }
import ../helpers {
  add_sandbag, card, card_sums, choose, chosen_rows, expect_chosen, gauges, halve, hang, headline,
  highlighted_row, loads, open_castle, piece, rigging, store_castle,
}
import ../rules/ballast { hook_for_sandbag }
import ../rules/castles { Castle }

with test_tabs

test "the list nests each piece under its parent, with its weight or its load" {
  tab = open_castle()
  tab.click(piece("Sandbag of 2"))
  expect tab.texts(css("[aria-level='1']")) == ["Arm 1 59, sinks right"]
  expect tab.texts(css("[aria-level='2']")) == ["Arm 2 22, sinks left", "Arm 4 carries 37"]
  tab.click("Balance")
  expect tab.texts(css("[aria-level='3']"))
    == ["Observatory 5", "Arm 3 14, can’t level", "Arm 5 carries 14", "Arm 6 carries 23"]
}

test "Delete cuts the sandbag that the arrows have reached, and then asks for another" {
  tab = open_castle()
  choose(tab, "Sandbag of 3")
  for name in ["Arm 3", "Great hall", "Sandbag of 5"] {
    tab.press("down")
    expect card(tab) == name and tab.is_disabled("Undo")
  }

  tab.press("delete")
  expect gauges(tab) == ["56 stone", "1,400 m"] and headline(tab) == "3 arms tilt."
  expect tab.is_visible(piece("Sandbag of 3")) and not tab.is_visible("Choose a sandbag to cut.")
  tab.press("delete")
  expect tab.is_visible("Choose a sandbag to cut.") and gauges(tab)[0] == "56 stone"
}

test "tabbing into the list chooses nothing, and End chooses the last row" {
  tab = open_castle()
  tab.press_in("Balance", "tab")
  expect tab.is_focused(rigging) and chosen_rows(tab).is_empty()
  tab.press("end")
  expect card(tab) == "Sandbag of 4"
  tab.press("delete")
  expect gauges(tab)[0] == "57 stone" and headline(tab) == "3 arms tilt."
  tab.press("b")
  expect headline(tab) == "Floating level."
  expect chosen_rows(tab).is_empty() and card(tab) == "At the top: Arm 1"
}

test "each key that moves about the list chooses its row, and changes nothing else" {
  set_time_limit(120s)
  tab = open_castle()

  // There's a step to undo and one to redo, and a stray Balance would earn a stamp.
  for name in ["Sandbag of 3", "Sandbag of 1"] { tab.click(piece(name)) }
  tab.click("Undo")
  saved = tab.stored(:local, "voyage") else panic("the cut was saved")
  tour = [
    ("down", "Arm 2"),
    ("right", "Observatory"),
    ("pagedown", "Sandbag of 1"),
    ("left", "Belfry"),
    ("left", "Belfry"),
    ("down", "Arm 6"),
    ("end", "Sandbag of 4"),
    ("up", "Chapel"),
    ("pageup", "Sandbag of 5"),
    ("shift+g", "Gatehouse"),
    ("r", "Great hall"),
    ("home", "Arm 1"),
    ("o", "Observatory"),
    ("b", "Observatory"),
  ]

  for (key, name) in tour {
    tab.press_in(rigging, key)
    expect_chosen(tab, name)
    expect tab.stored(:local, "voyage") == saved
  }

  tab.click("Redo")
  expect gauges(tab)[0] == "57 stone"
  for _ in 0..2 { tab.click("Undo") }
  expect gauges(tab)[0] == "61 stone" and tab.is_disabled("Undo")
}

test "with nothing chosen, a key that ends on the highlighted row chooses it, and no other does" {
  set_time_limit(120s)
  tab = open_castle()
  for key in ["shift", "escape", "g", "z"] {
    tab.press_in(rigging, key)
    expect chosen_rows(tab).is_empty()
  }

  for key in ["enter", "space", "end", "down", "c"] {
    for step in ["end", "delete"] { tab.press(step) }
    expect chosen_rows(tab).is_empty() and highlighted_row(tab) == "Chapel 5"
    tab.press(key)
    expect_chosen(tab, "Chapel")
    tab.press("ctrl+z")
  }
}

test "a click or a tap on a row's arrow folds it and chooses it, so Delete cuts nothing unseen" {
  set_time_limit(120s)
  tab = open_castle()
  arrow = css("[aria-level='2'][aria-posinset='1'] .tree-arrow")
  if each(true, false) { choose(tab, "Sandbag of 3") }
  if each(true, false) { tab.click(arrow) } else { tab.tap(arrow) }
  expect_chosen(tab, "Arm 2")
  tab.press("delete")
  expect tab.count(css("[role=treeitem]")) == 12 and gauges(tab)[0] == "61 stone"
}

test "the highlight follows the chosen piece into a folded branch" {
  set_time_limit(120s)
  tab = open_castle()
  choose(tab, "Arm 4")
  tab.press("left")
  way = each("click", "move", "drag its tower")
  if way == "click" {
    tab.click(piece("Keep"))
    return expect_chosen(tab, "Keep")
  }

  choose(tab, "Sandbag of 3")
  if way == "move" {
    hang(tab, "Sandbag of 3", "Under the keep")
  } else {
    tab.drag(piece("Observatory"), piece("Arm 5"))
  }

  expect tab.is_enabled("Undo")
  expect_chosen(tab, "Sandbag of 3")
}

test "the highlight goes to a new half, even if its arm has the id of one that was folded" {
  tab = open_castle()
  halve(tab, "Sandbag of 4")
  choose(tab, "Arm 7")
  tab.press("left")
  tab.click("Undo")
  halve(tab, "Sandbag of 4")
  expect highlighted_row(tab) == "Sandbag of 2 2" and chosen_rows(tab) == ["Sandbag of 2 2"]
  tab.press("delete")
  choose(tab, "Arm 7")
  expect card_sums(tab) == "2 × 1 > 0 × 1"
}

test "a new sandbag goes by the piece that the keys have reached" {
  tab = open_castle()
  tab.press_in(rigging, "t")
  add_sandbag(tab, 7)
  expect loads(tab) == ["68", "31", "23", "9", "37", "14", "23"]
  expect_chosen(tab, "Turret")
}

test "in a random run of keys on a full castle, Delete cuts just the sandbag on the card" {
  set_time_limit(120s)
  var mobile = Castle.cascade.mobile()
  for i in 0..14 {
    _ = mobile.add_sandbag(i % 9 + 1, mobile.pieces()[2 * i].hook)
  }

  _ = mobile.add_sandbag(9, hook_for_sandbag(mobile, none))
  tab = open_castle()
  store_castle(tab, mobile)
  expect tab.count(css(".piece")) == 48
  keys =
    "up down left right home end pageup pagedown enter s s a b delete delete ctrl+z".words().list()
  var rng = random.new(1), cuts = 0
  for _ in 0..120 {
    key = keys[rng.below(keys.size)]
    var load = load_of(tab)
    if key == "delete" and card(tab).strip_prefix("Sandbag of ") is some(weight) {
      expect highlighted_row(tab) == "Sandbag of {weight} {weight}"
      load -= weight.to_int() else panic("a sandbag is named for its weight")
      cuts += 1
    }

    tab.press_in(rigging, key)
    if key != "ctrl+z" { expect load_of(tab) == load }
  }

  expect cuts >= 2
}

fn load_of(tab: BrowserTab) -> Int {
  gauges(tab)[0].cut(' ').0.to_int() else panic("the gauge begins with a number")
}
