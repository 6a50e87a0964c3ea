import random
import test_tabs { BrowserTab, css, wait }
import ../helpers {
  Pointer, add_sandbag, card, card_sums, choose, chosen_rows, click_at, expect_chosen, gauges,
  halve, hang, headline, highlighted_row, loads, middle, open_castle, open_on_phone, piece, rigging,
  store_castle,
}
import ../rules/ballast { hook_for_sandbag }
import ../rules/castles { Castle }

with test_tabs

test "the list nests each piece under its parent, with its weight or its load" {
  tab = open_castle()
  tab.click(piece("Sandbag of 2"))
  expect tab.texts(css("[aria-level='1']")) == ["Arm 1 59, sinks right"]
  expect tab.texts(css("[aria-level='2']")) == ["Arm 2 22, sinks left", "Arm 4 carries 37"]
  tab.click("Balance")
  expect tab.texts(css("[aria-level='3']"))
    == ["Observatory 5", "Arm 3 14, can’t level", "Arm 5 carries 14", "Arm 6 carries 23"]
}

test "the list scrolls to keep its highlight in view" {
  tab = open_castle()
  box = tab.bounding_box(rigging)
  for key in ["end", "end", "home", "c"] {
    tab.scroll_by(rigging, 0.0, if key == "home" { 900.0 } else { -900.0 })
    tab.press_in(rigging, key)
    wait(100ms)
    row = tab.bounding_box(css(".is-current"))
    expect box.y <= row.y + row.height / 2.0 <= box.y + box.height
  }
}

test "Delete cuts the sandbag that the arrows have reached, and then asks for another" {
  tab = open_castle()
  choose(tab, "Sandbag of 3")
  for name in ["Arm 3", "Great hall", "Sandbag of 5"] {
    tab.press("down")
    expect card(tab) == name and tab.is_disabled("Undo")
  }

  tab.press("delete")
  expect gauges(tab) == ["56 stone", "1,400 m"] and headline(tab) == "3 arms tilt."
  expect tab.is_visible(piece("Sandbag of 3")) and not tab.is_visible("Choose a sandbag to cut.")
  tab.press("delete")
  expect tab.is_visible("Choose a sandbag to cut.") and gauges(tab)[0] == "56 stone"
}

test "tabbing into the list chooses nothing, and End chooses the last row" {
  tab = open_castle()
  tab.press_in("Balance", "tab")
  expect tab.is_focused(rigging) and chosen_rows(tab).is_empty()
  tab.press("end")
  expect card(tab) == "Sandbag of 4"
  tab.press("delete")
  expect gauges(tab)[0] == "57 stone" and headline(tab) == "3 arms tilt."
  tab.press("b")
  expect headline(tab) == "Floating level."
  expect chosen_rows(tab).is_empty() and card(tab) == "At the top: Arm 1"
}

test "each key that moves about the list chooses its row, and changes nothing else" {
  set_time_limit(120s)
  tab = open_castle()

  // There's a step to undo and one to redo, and a stray Balance would earn a stamp.
  for name in ["Sandbag of 3", "Sandbag of 1"] { tab.click(piece(name)) }
  tab.click("Undo")
  saved = tab.stored(:local, "voyage") else panic("the cut was saved")
  tour = [
    ("down", "Arm 2"),
    ("right", "Observatory"),
    ("pagedown", "Sandbag of 1"),
    ("left", "Belfry"),
    ("left", "Belfry"),
    ("down", "Arm 6"),
    ("end", "Sandbag of 4"),
    ("up", "Chapel"),
    ("pageup", "Sandbag of 5"),
    ("shift+g", "Gatehouse"),
    ("r", "Great hall"),
    ("home", "Arm 1"),
    ("o", "Observatory"),
    ("b", "Observatory"),
  ]

  for (key, name) in tour {
    tab.press_in(rigging, key)
    expect_chosen(tab, name)
    expect tab.stored(:local, "voyage") == saved
  }

  tab.click("Redo")
  expect gauges(tab)[0] == "57 stone"
  for _ in 0..2 { tab.click("Undo") }
  expect gauges(tab)[0] == "61 stone" and tab.is_disabled("Undo")
}

test "with nothing chosen, a key that ends on the highlighted row chooses it, and no other does" {
  set_time_limit(120s)
  tab = open_castle()
  for key in ["shift", "escape", "g", "z"] {
    tab.press_in(rigging, key)
    expect chosen_rows(tab).is_empty()
  }

  for key in ["enter", "space", "end", "down", "c"] {
    for step in ["end", "delete"] { tab.press(step) }
    expect chosen_rows(tab).is_empty() and highlighted_row(tab) == "Chapel 5"
    tab.press(key)
    expect_chosen(tab, "Chapel")
    tab.press("ctrl+z")
  }
}

test "a click or a tap on a row's arrow folds it and chooses it, so Delete cuts nothing unseen" {
  set_time_limit(120s)
  tab = open_castle()
  arrow = css("[aria-level='2'][aria-posinset='1'] .tree-arrow")
  if each(true, false) { choose(tab, "Sandbag of 3") }
  if each(true, false) { tab.click(arrow) } else { tab.tap(arrow) }
  expect_chosen(tab, "Arm 2")
  tab.press("delete")
  expect tab.count(css("[role=treeitem]")) == 12 and gauges(tab)[0] == "61 stone"
}

test "on a phone, one tap on an arrow folds its row where it is, whatever was chosen" {
  set_time_limit(120s)
  tab = open_on_phone(width: each(360, 390, 412))
  tab.scroll_by(css("main footer"), 0.0, 600.0)
  wait(500ms)
  row = css("[role=treeitem]", text: "Observatory 5")
  place = tab.bounding_box(row)
  arrow = middle(tab.bounding_box(css("[role=treeitem]:nth-child(3) .tree-arrow")))
  for rows in [18, 19] {
    click_at(tab, arrow, pointer: :finger)
    wait(1s)
    expect_chosen(tab, "Observatory")
    expect tab.bounding_box(row) == place and tab.count(css("[role=treeitem]")) == rows
  }

  tab.tap(css("[role=treeitem] span", text: "Sandbag of 3"))
  tab.tap(css("[role=treeitem]:nth-child(2) .tree-arrow"))
  expect_chosen(tab, "Arm 2")
  expect tab.count(css("[role=treeitem]")) == 12 and gauges(tab)[0] == "61 stone"
}

// Presses the arrow or the name of the row that's at this height in the window.
fn expect_row_to_stay(tab: BrowserTab, y: F64, is_on_arrow: Bool, pointer: Pointer) {
  rows = tab.bounding_boxes(css("[role=treeitem]"))
  i = rows.find_where(row => row.y <= y < row.y + row.height) else return
  row = "[role=treeitem]:nth-child({i + 1})"
  (list, was_open) = (tab.bounding_box(rigging), tab.attribute(css(row), "aria-expanded"))
  folds = is_on_arrow and was_open is not none
  part = if folds { ".tree-arrow" } else { ".tree-label" }
  x = middle(tab.bounding_box(css("{row} {part}"))).0
  if not (list.x < x < list.x + list.width - 20.0) { return }
  click_at(tab, (x, y), pointer: pointer)
  wait(100ms)
  now = tab.bounding_box(css(row))
  expect (now.x, now.y) == (rows[i].x, rows[i].y) and tab.bounding_box(rigging) == list
  expect_chosen(tab, tab.texts(css("{row} .tree-label"))[0])
  if folds { expect tab.attribute(css(row), "aria-expanded") != was_open }
}

test "no click or tap on a row moves it, however the list is scrolled and whatever the card shows" {
  set_time_limit(4m)
  (width, pointer) = each((1280, Pointer.mouse), (320, Pointer.finger))
  tab = if pointer == :finger { open_on_phone(width: width) } else { open_castle() }

  // Its rows are deep enough to scroll sideways too.
  var mobile = Castle.cascade.mobile()
  for i in 0..10 { _ = mobile.add_sandbag(9, mobile.pieces()[3 * i].hook) }
  store_castle(tab, mobile)
  var rng = random.new(1)
  for scroll in [0.0, 45.0, 2000.0, -333.0, 2000.0, -2000.0] {
    tab.scroll_by(rigging, scroll / 50.0, scroll)
    tab.scroll_by(css("[aria-label=Rigging] h2"), 0.0, 2000.0)
    wait(200ms)

    // The rows at the list's edges are partly hidden.
    list = tab.bounding_box(rigging)
    for share in [0.99, rng.float(), rng.float(), 0.01] {
      expect_row_to_stay(tab, list.y + share * list.height, rng.below(3) > 0, pointer)
    }
  }
}

test "the room that a fold leaves at the end of the list goes when a key moves, or with a change" {
  tab = open_castle()
  tab.scroll_by(rigging, 0.0, 900.0)
  wait(200ms)
  list = tab.bounding_box(rigging)
  last = css("[role=treeitem]:last-child")
  tab.click(css("[role=treeitem]:nth-child(15) .tree-arrow"))
  wait(100ms)
  expect middle(tab.bounding_box(last)).1 < list.y + list.height - 100.0
  if each(true, false) { tab.press("end") } else { tab.click("Slide left") }
  wait(100ms)
  expect middle(tab.bounding_box(last)).1 > list.y + list.height - 20.0
}

test "the highlight follows the chosen piece into a folded branch" {
  set_time_limit(120s)
  tab = open_castle()
  choose(tab, "Arm 4")
  tab.press("left")
  way = each("click", "move", "drag its tower")
  if way == "click" {
    tab.click(piece("Keep"))
    return expect_chosen(tab, "Keep")
  }

  choose(tab, "Sandbag of 3")
  if way == "move" {
    hang(tab, "Sandbag of 3", "Under the keep")
  } else {
    tab.drag(piece("Observatory"), piece("Arm 5"))
  }

  expect tab.is_enabled("Undo")
  expect_chosen(tab, "Sandbag of 3")
}

test "and to a new half, even if its arm has the id of one that was folded" {
  tab = open_castle()
  halve(tab, "Sandbag of 4")
  choose(tab, "Arm 7")
  tab.press("left")
  tab.click("Undo")
  halve(tab, "Sandbag of 4")
  expect highlighted_row(tab) == "Sandbag of 2 2" and chosen_rows(tab) == ["Sandbag of 2 2"]
  tab.press("delete")
  choose(tab, "Arm 7")
  expect card_sums(tab) == "2 × 1 > 0 × 1"
}

test "a new sandbag goes by the piece that the keys have reached" {
  tab = open_castle()
  tab.press_in(rigging, "t")
  add_sandbag(tab, 7)
  expect loads(tab) == ["68", "31", "23", "9", "37", "14", "23"]
  expect_chosen(tab, "Turret")
}

test "in a random run of keys on a full castle, Delete cuts just the sandbag on the card" {
  set_time_limit(120s)
  var mobile = Castle.cascade.mobile()
  for i in 0..14 {
    _ = mobile.add_sandbag(i % 9 + 1, mobile.pieces()[2 * i].hook)
  }

  _ = mobile.add_sandbag(9, hook_for_sandbag(mobile, none))
  tab = open_castle()
  store_castle(tab, mobile)
  expect tab.count(css(".piece")) == 48
  keys =
    "up down left right home end pageup pagedown enter s s a b delete delete ctrl+z".words().list()
  var rng = random.new(1), cuts = 0
  for _ in 0..120 {
    key = keys[rng.below(keys.size)]
    var load = load_of(tab)
    if key == "delete" and card(tab).strip_prefix("Sandbag of ") is some(weight) {
      expect highlighted_row(tab) == "Sandbag of {weight} {weight}"
      load -= weight.to_int() else panic("a sandbag is named for its weight")
      cuts += 1
    }

    tab.press_in(rigging, key)
    if key != "ctrl+z" { expect load_of(tab) == load }
  }

  expect cuts >= 2
}

fn load_of(tab: BrowserTab) -> Int {
  gauges(tab)[0].cut(' ').0.to_int() else panic("the gauge begins with a number")
}
