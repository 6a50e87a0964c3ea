import test_tabs { BrowserTab, css, wait }
import ../helpers {
  add_sandbag, card, card_sums, choose, gauges, headline, loads, middle, numbers, open_castle,
  open_with_reduced_motion, picture, piece, position, rigging, slope,
}

with test_tabs

const before = "21 × 37 < 37 × 24"
const level = "21 × 37 = 37 × 21"

// Only Arm 1 tilts, and it's chosen. Leveling it would moor the castle.
fn one_slide_from_mooring() -> BrowserTab {
  tab = open_castle()
  tab.click(piece("Sandbag of 3"))
  choose(tab, "Arm 2")
  for _ in 0..2 { tab.click("Slide right") }
  choose(tab, "Arm 1")
  wait(2s)
  tab
}

// Where Arm 1's grip would be if its pivot were this far along its wire.
fn grip_at(tab: BrowserTab, share: F64) -> (F64, F64) {
  wire = numbers(tab, "[data-name='Arm 1'] .wire.core", "d")
  x = (1.0 - share) * (1.0 - share) * wire[0]
    + 2.0 * share * (1.0 - share) * wire[2]
    + share * share * wire[4]
  (x, position(tab, "Arm 1").1 + 35.0)
}

// Takes the grip, and drags it to each of these shares of the wire, without letting go.
fn drag_grip(tab: BrowserTab, shares: [F64], at_each: fn(Int)) {
  (x, y) = grip_at(tab, 37.0 / 61.0)
  stops = shares.map(share => grip_at(tab, share).0)
  tab.point_at(picture, x, y)
  tab.pointer_down()
  for i, stop in stops {
    tab.point_at(picture, stop, y)
    at_each(i)
  }
}

test "a drag through the level notch saves and stamps nothing, and Escape puts it back" {
  set_time_limit(120s)
  tab = one_slide_from_mooring()
  saved = tab.stored(:local, "voyage") else panic("the cut was saved")
  stops = [(level, "Arm 1 is level."), ("21 × 5 > 37 × 1", "Arm 1 sinks left.")]
  drag_grip(tab, [37.0 / 58.0, 5.0 / 6.0], i => {
    expect (card_sums(tab), headline(tab)) == stops[i]
    expect tab.stored(:local, "voyage") == saved
  })

  tab.press("escape")
  tab.pointer_up()
  expect card_sums(tab) == before and tab.is_visible("0 of 6 visited")
  expect tab.stored(:local, "voyage") == saved and headline(tab) == "1 arm tilts."
}

test "the pivot and the tilt follow the grip, and the whole drag is one step of Undo" {
  set_time_limit(120s)
  tab = one_slide_from_mooring()
  bead = grip_at(tab, 5.0 / 6.0).0
  expect slope(tab, "Arm 1") > 20.0
  drag_grip(tab, [37.0 / 58.0, 0.7, 5.0 / 6.0], _ => {})
  wait(2s)
  expect position(tab, "Arm 1").0.is_near(bead, 0.5) and slope(tab, "Arm 1") < -20.0
  tab.pointer_up()
  expect card_sums(tab) == "21 × 5 > 37 × 1" and card(tab) == "Arm 1"
  expect tab.count(css(".label.marked, .arm.marked")) == 0 and tab.is_visible("0 of 6 visited")
  tab.click("Undo")
  expect card_sums(tab) == before and headline(tab) == "1 arm tilts."
}

test "a finger can moor the castle on a phone, and that outlasts a reload" {
  set_time_limit(120s)
  tab = one_slide_from_mooring()
  tab.resize(390, 800)
  tab.scroll_by(css("main footer"), 0.0, -2000.0)
  wait(500ms)
  grip = tab.bounding_box(css(".grip"))
  expect grip.width >= 27.0
  for is_interrupted in [true, false] {
    (from, to) = (grip_at(tab, 37.0 / 61.0), grip_at(tab, 37.0 / 58.0))
    tab.finger_down(picture, from.0, from.1)
    tab.finger_move(picture, to.0, to.1 + 40.0)
    expect card_sums(tab) == level and tab.is_visible("0 of 6 visited")
    if is_interrupted { tab.cancel_touch() } else { tab.finger_up() }
    expect card_sums(tab) == if is_interrupted { before } else { level }
    wait(2s)
  }

  tab.reload()
  expect headline(tab) == "Moored at the monastery." and tab.is_visible("1 of 6 visited")
}

test "a drag that ends where it began, on a notch or between two, leaves nothing to undo" {
  set_time_limit(120s)
  tab = open_castle()
  is_cut = each(true, false)
  if is_cut { tab.click(piece("Sandbag of 3")) }
  choose(tab, "Arm 1")
  drag_grip(tab, [0.3, 37.0 / 61.0], i => expect card_sums(tab).ends_with("37 × 24") == (i == 1))
  tab.pointer_up()
  tab.click(css(".grip"))
  if is_cut { tab.click("Undo") }
  expect tab.is_disabled("Undo")
}

test "a change or another choice in the middle of a drag calls it off" {
  set_time_limit(120s)
  tab = one_slide_from_mooring()
  drag_grip(tab, [37.0 / 58.0], _ => {})
  match each("down", "ctrl+z", "other tab") {
    "other tab" => open_castle().click(piece("Sandbag of 1"))
    key => tab.press_in(rigging, key)
  }

  tab.point_at(picture, 200.0, 100.0)
  tab.pointer_up()
  choose(tab, "Arm 1")
  expect card_sums(tab).starts_with("21 × 37 <") and card_sums(tab).ends_with("× 24")
  expect tab.is_visible("0 of 6 visited")
}

test "only a chosen arm has a grip and notches, and its load still carries its branch" {
  tab = open_castle()
  choose(tab, "Keep")
  expect tab.count(css(".grip, .notches")) == 0
  choose(tab, "Arm 3")
  expect tab.count(css(".grip")) == 1
  expect tab.attribute(css(".notches"), "d").map(path => path.bytes.count(letter => letter == 'M'))
    == 13
  tab.drag(piece("Arm 3"), piece("Keep"))
  expect loads(tab) == ["61", "18", "43", "20", "16", "23"]
}

test "the sums and the headline follow a drag to the level notch, and the sums stay once it ends" {
  set_time_limit(120s)
  tab = open_castle()
  add_sandbag(tab, 9)
  choose(tab, "Arm 1")
  expect gauges(tab)[0] == "70 stone" and card_sums(tab) == "24 × 37 < 46 × 24"
  wait(5s)
  drag_grip(tab, [46.0 / 70.0], _ => {})
  expect card_sums(tab) == "24 × 23 = 46 × 12" and headline(tab) == "Arm 1 is level."
  tab.pointer_up()
  expect card_sums(tab) == "24 × 23 = 46 × 12" and headline(tab) == "2 arms tilt."
}

test "a near miss below the grip shows its cursor, and drags the pivot as far as the bead" {
  tab = open_with_reduced_motion()
  choose(tab, "Arm 1")
  grip = tab.bounding_box(css(".grip"))
  (x, y) = (middle(grip).0, grip.y + grip.height + 8.0)
  tab.point_at(css("html"), x, y)
  expect tab.attribute(picture, "style") == "cursor: ew-resize;"
  tab.pointer_down()
  tab.point_at(css("html"), x - 400.0, y)
  tab.pointer_up()
  expect card(tab) == "Arm 1" and card_sums(tab) == "24 × 1 < 37 × 5"
  expect headline(tab) == "1 arm tilts."
}

test "a bracket in the middle of a drag slides on from the notch that the grip has reached" {
  tab = open_castle()
  choose(tab, "Arm 1")
  drag_grip(tab, [5.0 / 6.0], _ => {})
  tab.press("[")
  expect card_sums(tab) == "24 × 50 > 37 × 11" and headline(tab) == "1 arm tilts."
  tab.pointer_up()
  expect card_sums(tab) == "24 × 50 > 37 × 11"
}

test "a Balance that changes nothing puts a dragged pivot back, until the grip moves again" {
  tab = open_castle()
  choose(tab, "Arm 1")
  drag_grip(tab, [5.0 / 6.0], _ => {})
  tab.press("b")
  expect card_sums(tab) == "24 × 37 = 37 × 24" and headline(tab) == "Arm 1 is level."
  moves_again = each(true, false)
  if moves_again { tab.point_at(picture, 400.0, 100.0) }
  tab.pointer_up()
  expect card_sums(tab) == if moves_again { "24 × 5 > 37 × 1" } else { "24 × 37 = 37 × 24" }
  expect tab.is_enabled("Undo") == moves_again
}
