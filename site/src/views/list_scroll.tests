import random
import test_tabs { BrowserTab, css, wait }
import ../helpers {
  Pointer, click_at, expect_chosen, gauges, middle, open_castle, open_on_phone, piece, rigging,
  store_castle,
}
import ../rules/castles { Castle }

with test_tabs

test "the list scrolls to keep its highlight in view" {
  tab = open_castle()
  box = tab.bounding_box(rigging)
  for key in ["end", "end", "home", "c"] {
    tab.scroll_by(rigging, 0.0, if key == "home" { 900.0 } else { -900.0 })
    tab.press_in(rigging, key)
    wait(100ms)
    row = tab.bounding_box(css(".is-current"))
    expect box.y <= row.y + row.height / 2.0 <= box.y + box.height
  }
}

test "on a phone, one tap on an arrow folds its row where it is, whatever was chosen" {
  set_time_limit(120s)
  tab = open_on_phone(width: each(360, 390, 412))
  tab.scroll_by(css("main footer"), 0.0, 600.0)
  wait(500ms)
  row = css("[role=treeitem]", text: "Observatory 5")
  place = tab.bounding_box(row)
  arrow = middle(tab.bounding_box(css("[role=treeitem]:nth-child(3) .tree-arrow")))
  for rows in [18, 19] {
    click_at(tab, arrow, pointer: :finger)
    wait(1s)
    expect_chosen(tab, "Observatory")
    expect tab.bounding_box(row) == place and tab.count(css("[role=treeitem]")) == rows
  }

  tab.tap(css("[role=treeitem] span", text: "Sandbag of 3"))
  tab.tap(css("[role=treeitem]:nth-child(2) .tree-arrow"))
  expect_chosen(tab, "Arm 2")
  expect tab.count(css("[role=treeitem]")) == 12 and gauges(tab)[0] == "61 stone"
}

// Presses the arrow or the name of the row that's at this height in the window.
fn expect_row_to_stay(tab: BrowserTab, y: F64, is_on_arrow: Bool, pointer: Pointer) {
  rows = tab.bounding_boxes(css("[role=treeitem]"))
  i = rows.find_where(row => row.y <= y < row.y + row.height) else return
  row = "[role=treeitem]:nth-child({i + 1})"
  (list, was_open) = (tab.bounding_box(rigging), tab.attribute(css(row), "aria-expanded"))
  folds = is_on_arrow and was_open is not none
  part = if folds { ".tree-arrow" } else { ".tree-label" }
  x = middle(tab.bounding_box(css("{row} {part}"))).0
  if not (list.x < x < list.x + list.width - 20.0) { return }
  click_at(tab, (x, y), pointer: pointer)
  wait(100ms)
  now = tab.bounding_box(css(row))
  expect (now.x, now.y) == (rows[i].x, rows[i].y) and tab.bounding_box(rigging) == list
  expect_chosen(tab, tab.texts(css("{row} .tree-label"))[0])
  if folds { expect tab.attribute(css(row), "aria-expanded") != was_open }
}

test "no click or tap on a row moves it, however the list is scrolled and whatever the card shows" {
  set_time_limit(4m)
  (width, pointer) = each((1280, Pointer.mouse), (320, Pointer.finger))
  tab = if pointer == :finger { open_on_phone(width: width) } else { open_castle() }

  // Its rows are deep enough to scroll sideways too.
  var mobile = Castle.cascade.mobile()
  for i in 0..10 { _ = mobile.add_sandbag(9, mobile.pieces()[3 * i].hook) }
  store_castle(tab, mobile)
  var rng = random.new(1)
  for scroll in [0.0, 45.0, 2000.0, -333.0, 2000.0, -2000.0] {
    tab.scroll_by(rigging, scroll / 50.0, scroll)
    tab.scroll_by(css("[aria-label=Rigging] h2"), 0.0, 2000.0)
    wait(200ms)

    // The rows at the list's edges are partly hidden.
    list = tab.bounding_box(rigging)
    for share in [0.99, rng.float(), rng.float(), 0.01] {
      expect_row_to_stay(tab, list.y + share * list.height, rng.below(3) > 0, pointer)
    }
  }
}

test "the room that a fold leaves at the end of the list goes when a key moves, or with a change" {
  tab = open_castle()
  tab.scroll_by(rigging, 0.0, 900.0)
  wait(200ms)
  list = tab.bounding_box(rigging)
  last = css("[role=treeitem]:last-child")
  tab.click(css("[role=treeitem]:nth-child(15) .tree-arrow"))
  wait(100ms)
  expect middle(tab.bounding_box(last)).1 < list.y + list.height - 100.0
  if each(true, false) { tab.press("end") } else { tab.click("Slide left") }
  wait(100ms)
  expect middle(tab.bounding_box(last)).1 > list.y + list.height - 20.0
}

test "on a phone, choosing, swapping or balancing doesn't scroll the picture out of view" {
  set_time_limit(120s)
  tab = open_castle()
  tab.resize(390, 900)
  steps = [
    piece("Sandbag of 2"),
    piece("Arm 6"),
    "Slide left",
    "Balance",
    "Swap with",
    css(".place", text: "Arm 6, right end"),
  ]
  for step in steps {
    tab.click(step)
    wait(200ms)
    expect tab.bounding_box(css("main")).y == 0.0
    if step == steps[0] { continue }
    (list, row) = (tab.bounding_box(rigging), tab.bounding_box(css(".is-current")))
    expect list.y <= row.y + row.height / 2.0 <= list.y + list.height
  }
}
