import test_tabs { BoundingBox, BrowserTab, css, wait }
import ../helpers {
  Pixel, Pointer, card, click_at, gauges, halve, middle, number_on, numbers, open_castle, open_for,
  open_on_phone, picture, start_over, store_castle,
}
import ../rules/castles { Castle }

with test_tabs

test "a click on a sandbag's number cuts it, though the breeze has brought another up to it" {
  set_time_limit(6m)
  tab = open_castle()
  for name in ["Sandbag of 6", "Sandbag of 4"] {
    halve(tab, name)
    tab.click("Halve")
  }

  tab.reload()
  wait(74s)

  // Three sandbags have this name, and only the one under the Chapel is so close to another.
  twos = tab.bounding_boxes(css("[data-name='Sandbag of 2'] text")).map(middle)
  ones = tab.bounding_boxes(css("[data-name='Sandbag of 1'] text")).map(middle)
  close = twos.filter(two => ones.any(one => (one.0 - two.0).hypot(one.1 - two.1) < 40.0))
  expect close.size == 1
  click_at(tab, close[0])
  expect gauges(tab) == ["59 stone", "1,100 m"]
}

test "after a gust, a click on the part of a sandbag that shows cuts that sandbag" {
  set_time_limit(120s)
  tab = open_castle()
  start_over(tab, "Cascade")
  wait(9s)
  tab.click("Blow")
  wait(1800ms)

  // The Belfry has swung in front of the number, and Sandbag of 1 is just below.
  (x, y) = number_on(tab, "Sandbag of 3")
  click_at(tab, (x, y + 9.0))
  expect gauges(tab) == ["58 stone", "1,200 m"]
}

test "a tap on a tower's number chooses it, and doesn't cut the sandbag below" {
  tab = open_on_phone()
  click_at(tab, number_on(tab, "Belfry"), pointer: :finger)
  expect gauges(tab)[0] == "61 stone" and card(tab) == "Belfry"
}

test "a near miss still cuts a small sandbag, and a finger may miss by more" {
  set_time_limit(120s)
  tab = open_castle()
  wait(3s)
  (x, y) = number_on(tab, "Sandbag of 1")
  click_at(tab, (x - 38.0, y))
  expect gauges(tab)[0] == "61 stone"
  click_at(tab, (x - 22.0, y))
  expect gauges(tab) == ["60 stone", "1,000 m"]
  (left, top) = number_on(tab, "Sandbag of 2")
  click_at(tab, (left + 36.0, top), pointer: :finger)
  expect gauges(tab)[0] == "58 stone"
}

// The pieces are numbered from 1, from the back to the front.
fn nth_piece(number: Int) -> Text { ".mobile > :nth-child({number} of .piece)" }

// A click on a tower or an arm chooses it. A sandbag is dragged and put back, so that the picture
// stays as it was. While it's in hand, it's drawn in front.
fn expect_to_reach(tab: BrowserTab, number: Int, at: Pixel, pointer: Pointer) {
  name = tab.attribute(css(nth_piece(number)), "data-name") else panic("every piece has a name")
  string = tab.attribute(css("{nth_piece(number)} .string.core"), "d")
  if name.starts_with("Sandbag") {
    if pointer == :finger {
      tab.finger_down(css("html"), at.0, at.1)
      tab.finger_move(css("html"), at.0 + 20.0, at.1)
    } else {
      tab.point_at(css("html"), at.0, at.1)
      tab.pointer_down()
      tab.point_at(css("html"), at.0 + 20.0, at.1)
    }

    in_front = nth_piece(tab.count(css(".piece")))
    expect tab.count(css(".hook")) > 0
    expect tab.attribute(css("{in_front} .string.core"), "d") == string
    tab.press("escape")
    if pointer == :finger { tab.finger_up() } else { tab.pointer_up() }
  } else {
    click_at(tab, at, pointer: pointer)
    expect card(tab) == name

    // A chosen arm's grip would cover other pieces.
    click_at(tab, (5.0, 80.0), pointer: pointer)
  }
}

fn is_within(at: Pixel, distance: F64, box: BoundingBox) -> Bool {
  box.x - distance <= at.0 <= box.x + box.width + distance
    and box.y - distance <= at.1 <= box.y + box.height + distance
}

// Tries each number and each pair of scissors that's in plain view, and on or beside another piece.
// Returns how many there were.
fn press_where_pieces_meet(tab: BrowserTab, pointer: Pointer) -> Int {
  // Each piece has one box in each list, and all that's drawn of it is inside those.
  numbers = tab.bounding_boxes(css(".piece text"))
  bodies = tab.bounding_boxes(css(".piece :is(.tower, .inked, .medal)"))
  extras = tab.bounding_boxes(css(".piece :is(.carved, .disk, .wire.core)"))
  scissors = tab.bounding_boxes(css(".disk"))
  var tried = 0
  for i in 0..bodies.size {
    in_front = bodies[i + 1..] + extras[i + 1..]
    others = bodies[..i] + bodies[i + 1..]
    var spots: List<Pixel> = [middle(numbers[i])]
    if scissors.has(extras[i]) { spots.push(middle(extras[i])) }
    for at in spots {
      if in_front.any(box => is_within(at, 2.0, box)) { continue }
      if not others.any(box => is_within(at, numbers[i].height, box)) { continue }
      expect_to_reach(tab, i + 1, at, pointer)
      tried += 1
    }
  }

  tried
}

test "wherever a gust brings pieces together, a press reaches the one that's seen there" {
  set_time_limit(4m)
  (castle, pointer) = each((Castle.cascade, Pointer.mouse), (Castle.counterweights, Pointer.finger))
  var mobile = castle.mobile()
  for _ in 0..7 {
    heaviest = mobile.pieces().filter(it => it.kind is :sandbag(_)).max_by(it => it.kind.weight())
    _ = mobile.halve(heaviest?.id else panic("there are sandbags"))
  }

  tab = open_for(pointer)
  store_castle(tab, mobile)
  tab.reload()
  tab.click("Blow")
  var tried = 0
  for _ in 0..5 {
    wait(700ms)
    tried += press_where_pieces_meet(tab, pointer)
  }

  expect tried >= 10 and tab.is_disabled("Undo")
}

test "the scissors light up on the sandbag that a click would cut, until the mouse leaves" {
  tab = open_castle()
  (x, y) = number_on(tab, "Sandbag of 1")
  tab.point_at(css("html"), x - 22.0, y)
  expect tab.attribute(css(".hovered"), "data-name") == "Sandbag of 1"
  expect tab.attribute(picture, "style") == "cursor: pointer;"
  tab.hover("Balance")
  expect tab.count(css(".hovered")) == 0
}
