import test_tabs { BrowserTab, css, role, wait }
import ../helpers {
  Pointer, add_sandbag, card, card_sums, chandelier_loads, choose, chosen_rows, cut_by_card, gauges,
  halve, hang, headline, loads, open_castle, open_for, picture, piece, start_over, swap_with,
}

with test_tabs

const summary = css("#card .hint")

test "an arm's sums follow a cut, and then its new pivot" {
  tab = open_castle()
  choose(tab, "Arm 3")
  expect tab.texts(summary) == ["Carries 12 + 4 = 16 stone, and is level."]
  expect card_sums(tab) == "12 × 1 = 4 × 3"
  tab.click(piece("Sandbag of 5"))
  expect tab.texts(summary) == ["Carries 7 + 4 = 11 stone, and sinks right."]
  expect card_sums(tab) == "7 × 1 < 4 × 3"
  tab.click("Balance")
  expect card_sums(tab) == "7 × 4 = 4 × 7"
}

test "a click in the picture chooses a tower, and one in the sky chooses nothing" {
  tab = open_castle()
  tab.click(piece("Gatehouse"))
  expect tab.texts(summary) == ["Weighs 8 stone, with 6 more below."]
  expect tab.attribute(css(".piece.chosen"), "data-name") == "Gatehouse"
  tab.point_at(picture, -200.0, -100.0)
  tab.pointer_down()
  expect tab.count(css(".piece.chosen")) == 0
}

test "cutting the chosen sandbag goes back to the top arm" {
  tab = open_castle()
  cut_by_card(tab, "Sandbag of 3")
  expect gauges(tab) == ["58 stone", "1,200 m"] and card(tab) == "At the top: Arm 1"
}

test "a branch is offered every hook but its own" {
  tab = open_castle()
  choose(tab, "Arm 4")
  tab.click(css("#hook"))
  expect tab.texts(role(:option)) == [
    "Under the balloon",
    "Arm 1, left end",
    "Arm 1, right end",
    "Arm 2, left end",
    "Arm 2, right end",
    "Under the observatory",
    "Arm 3, left end",
    "Arm 3, right end",
    "Under the great hall",
    "Under the turret",
  ]
}

test "a cut leaves a bare end, whose arm can't be leveled but can be removed" {
  tab = open_castle()
  start_over(tab, "Counterweights")
  expect not tab.is_visible("Remove")
  tab.click(piece("Sandbag of 5"))
  tab.click("Balance")
  expect loads(tab) == ["56", "14", "14", "42", "27", "15", "11"]
  expect headline(tab) == "1 arm can’t be leveled." and card(tab) == "Arm 2"
  tab.click("Remove")
  expect loads(tab) == ["56", "14", "42", "27", "15", "11"] and headline(tab) == "Floating level."
}

test "a move takes away the arm that it leaves, slides no pivot, and is one step of Undo" {
  tab = open_castle()
  hang(tab, "Observatory", "Under the keep")
  expect loads(tab) == ["61", "16", "45", "22", "23"] and headline(tab) == "3 arms tilt."
  expect card(tab) == "Observatory"
  choose(tab, "Arm 2")
  expect card_sums(tab) == "12 × 1 = 4 × 3"
  tab.click("Balance")
  expect headline(tab) == "Floating level."
  for _ in 0..2 { tab.click("Undo") }
  expect loads(tab) == chandelier_loads and headline(tab) == "Floating level."
  expect tab.is_disabled("Undo")
}

test "a move to the other end of its own arm exchanges the two ends" {
  tab = open_castle()
  hang(tab, "Keep", "Arm 5, right end")
  expect tab.texts(css("#hook")) == ["Arm 5, right end"]
  choose(tab, "Belfry")
  expect tab.texts(css("#hook")) == ["Arm 5, left end"]
  choose(tab, "Arm 5")
  expect card_sums(tab) == "4 × 2 < 10 × 5"
  expect loads(tab) == chandelier_loads and headline(tab) == "1 arm tilts."
}

test "a move that leaves the arm above bare takes that away too" {
  tab = open_castle()
  start_over(tab, "Counterweights")
  tab.click(piece("Sandbag of 5"))
  choose(tab, "Arm 2")
  expect tab.texts(summary) == ["Carries 0 + 14 = 14 stone, and sinks right."]
  hang(tab, "Arm 3", "Under the gatehouse")
  expect tab.count(css(".piece")) == 17
  expect loads(tab) == ["56", "27", "29", "25", "14"] and headline(tab) == "3 arms tilt."
}

test "a move that changes nothing leaves nothing to undo" {
  tab = open_castle()
  hang(tab, "Turret", "Under the observatory")
  moved = loads(tab)

  // On its own arm's hook, it gets a new arm that's just like the one that goes.
  for hook in ["Arm 3, right end", "Under the observatory"] { hang(tab, "Turret", hook) }
  expect loads(tab) == moved
  tab.click("Undo")
  expect tab.is_disabled("Undo")
}

test "a piece can swap with any that's neither above nor below it, and the top one with none" {
  tab = open_castle()
  expect tab.is_disabled("Swap with")
  choose(tab, "Arm 3")
  tab.click("Swap with")
  expect tab.texts(role(:menuitem)) == [
    "Observatory Arm 2, left end",
    "Sandbag of 3 Under the observatory",
    "Arm 4 Arm 1, right end",
    "Arm 5 Arm 4, left end",
    "Keep Arm 5, left end",
    "Belfry Arm 5, right end",
    "Sandbag of 1 Under the belfry",
    "Arm 6 Arm 4, right end",
    "Gatehouse Arm 6, left end",
    "Sandbag of 6 Under the gatehouse",
    "Chapel Arm 6, right end",
    "Sandbag of 4 Under the chapel",
  ]
}

test "a swap keeps the choice, a second one restores the castle, and each is a step of Undo" {
  tab = open_castle()
  choose(tab, "Arm 3")
  swap_with(tab, "Keep")
  expect loads(tab) == ["61", "18", "43", "20", "16", "23"] and headline(tab) == "4 arms tilt."
  expect card(tab) == "Arm 5"
  swap_with(tab, "Keep")
  expect headline(tab) == "Floating level." and card(tab) == "Arm 3"
  tab.click("Undo")
  expect headline(tab) == "4 arms tilt."
  tab.click("Undo")
  expect tab.is_disabled("Undo")
}

test "sliding by the buttons and the keys can moor the castle, and that outlasts a reload" {
  tab = open_castle()
  tab.click(piece("Sandbag of 3"))
  choose(tab, "Arm 2")
  for expected in ["5 × 5 < 16 × 2", "5 × 16 = 16 × 5"] {
    tab.click("Slide right")
    expect card_sums(tab) == expected
  }

  expect headline(tab) == "1 arm tilts."
  choose(tab, "Arm 1")
  for expected in ["21 × 18 < 37 × 11", "21 × 37 = 37 × 21"] {
    tab.press("]")
    expect card_sums(tab) == expected
  }

  for _ in ["as it's moored", "after a reload"] {
    expect headline(tab) == "Moored at the monastery." and tab.is_visible("1 of 6 visited")
    expect card_sums(tab) == "21 × 37 = 37 × 21"
    tab.reload()
  }
}

test "a slide to the bead marks a lopsided arm, goes no further, and can be taken back" {
  tab = open_castle()
  tab.click(piece("Sandbag of 2"))
  choose(tab, "Arm 3")
  tab.click("Slide left")
  expect card_sums(tab) == "12 × 3 > 2 × 11" and headline(tab) == "3 arms tilt."
  tab.click("Slide left")
  expect card_sums(tab) == "12 × 1 > 2 × 5" and headline(tab) == "1 arm can’t be leveled."
  expect tab.attribute(css(".label.marked"), "data-on") == "Arm 3" and tab.is_disabled("Slide left")
  tab.click("Slide right")
  expect tab.count(css(".label.marked")) == 0 and card(tab) == "Arm 3"

  // The keys are still heard once the button that had the focus is disabled.
  tab.click("Slide left")
  for key in ["[", "]", "ctrl+z", "ctrl+z"] { tab.press(key) }
  choose(tab, "Arm 3")
  expect card_sums(tab) == "12 × 3 > 2 × 11" and tab.count(css(".toast")) == 0
}

test "Balance picks a pivot afresh after a slide, which the top arm's card can make unchosen" {
  tab = open_castle()
  tab.click("Slide left")
  expect card_sums(tab) == "24 × 36 < 37 × 25" and card(tab) == "At the top: Arm 1"
  tab.click("Balance")
  expect card_sums(tab) == "24 × 37 = 37 × 24"
}

// The name on each row of the Rigging list after this one's, for as many as are wanted.
fn rows_after(tab: BrowserTab, name: Str, count: Int) -> List<Text> {
  rows = tab.texts(role(:treeitem))
  at = rows.find_where(row => row.starts_with(name)) else panic("{name} isn't listed")
  rows[at + 1..at + 1 + count].map(row => Text(row.cut_last(' ').0))
}

test "Halve pours a sandbag into two, is one step of Undo, and outlasts a reload" {
  set_time_limit(120s)
  tab = open_castle()
  halve(tab, "Sandbag of 6")
  expect card(tab) == "Sandbag of 3" and tab.texts(css("#hook")) == ["Arm 7, right end"]
  tab.click("Undo")
  expect loads(tab) == chandelier_loads and tab.is_disabled("Undo")
  expect rows_after(tab, "Gatehouse", 2) == ["Sandbag of 6", "Chapel"]
  tab.click("Redo")
  for _ in ["as it's redone", "after a reload"] {
    expect rows_after(tab, "Gatehouse", 3) == ["Arm 7 carries", "Sandbag of 3", "Sandbag of 3"]
    expect loads(tab) == ["61", "24", "16", "37", "14", "23", "6"]
    expect headline(tab) == "Floating level." and gauges(tab) == ["61 stone", "900 m"]
    choose(tab, "Arm 7")
    expect tab.texts(css("#hook")) == ["Under the gatehouse"]
    tab.reload()
  }
}

test "the chosen half can be cut, and its arm removed" {
  tab = open_castle()
  halve(tab, "Sandbag of 6")
  tab.click("Cut")
  expect gauges(tab)[0] == "58 stone" and headline(tab) == "4 arms tilt."
  choose(tab, "Arm 7")
  expect card_sums(tab) == "3 × 1 > 0 × 1"
  for button in ["Remove", "Balance"] { tab.click(button) }
  expect loads(tab) == ["58", "24", "16", "34", "14", "20"]
  expect headline(tab) == "Moored at the monastery."
}

test "the chosen half can be moved, and the other then takes their arm's hook" {
  tab = open_castle()
  halve(tab, "Sandbag of 6")
  tab.click(css("#hook"))
  tab.click(role(:option, "Under the keep"))
  expect rows_after(tab, "Gatehouse", 2) == ["Sandbag of 3", "Chapel"]
  expect loads(tab) == ["61", "24", "16", "37", "17", "20"] and headline(tab) == "3 arms tilt."
}

test "the chosen half can be halved in its turn, which leaves the tilts as they were" {
  tab = open_castle()
  add_sandbag(tab, 8)
  halve(tab, "Sandbag of 8")
  expect tab.is_focused("Halve")
  tab.click("Halve")
  expect rows_after(tab, "Keep", 5)
    == ["Arm 6 carries", "Sandbag of 4", "Arm 7 carries", "Sandbag of 2", "Sandbag of 2"]
  expect loads(tab) == ["69", "24", "16", "45", "22", "8", "4", "23"]
  choose(tab, "Arm 5")
  expect headline(tab) == "3 arms tilt." and card_sums(tab) == "18 × 2 > 4 × 5"
  tab.click("Undo")
  expect rows_after(tab, "Keep", 4) == ["Arm 6 carries", "Sandbag of 4", "Sandbag of 4", "Belfry"]
}

test "a sandbag on an arm's end is halved in its place" {
  tab = open_castle()
  start_over(tab, "Counterweights")
  halve(tab, "Sandbag of 4")
  choose(tab, "Arm 8")
  expect tab.texts(css("#hook")) == ["Arm 6, right end"] and card_sums(tab) == "2 × 1 = 2 × 1"
  expect loads(tab) == ["61", "19", "14", "42", "27", "15", "11", "4"]
  expect headline(tab) == "Floating level."
}

test "a moored castle stays moored after an even halving, and only a sandbag has the button" {
  tab = open_castle()
  tab.click(piece("Sandbag of 3"))
  tab.click("Balance")
  halve(tab, "Sandbag of 4")
  expect headline(tab) == "Moored at the monastery." and tab.is_visible("1 of 6 visited")
  expect loads(tab) == ["58", "21", "16", "37", "14", "23", "4"] and tab.is_visible("Halve")
  for name in ["Keep", "Arm 7"] {
    choose(tab, name)
    expect not tab.is_visible("Halve")
  }
}

test "an odd sandbag leaves its extra stone on the left, and Balance levels the new arm" {
  tab = open_castle()
  halve(tab, "Sandbag of 5")
  expect card(tab) == "Sandbag of 2" and gauges(tab) == ["61 stone", "900 m"]
  choose(tab, "Arm 4")
  expect card_sums(tab) == "3 × 1 > 2 × 1" and headline(tab) == "1 arm tilts."
  tab.click("Balance")
  expect card_sums(tab) == "3 × 2 = 2 × 3" and headline(tab) == "Floating level."
}

test "a sandbag of 1 isn't halved, and stays chosen" {
  tab = open_castle()
  halve(tab, "Sandbag of 1")
  expect tab.is_visible("A sandbag of 1 stone is too light to halve.")
  expect tab.texts(css("#hook")) == ["Under the belfry"] and tab.is_disabled("Undo")
}

test "a castle of 47 pieces says why a sandbag can't be halved" {
  set_time_limit(120s)
  tab = open_castle()
  for _ in 0..14 { add_sandbag(tab, 1) }
  halve(tab, "Sandbag of 6")
  expect tab.count(css(".piece")) == 48
  tab.click("Cut")
  halve(tab, "Sandbag of 4")
  expect tab.is_visible("There’s no wire left. Cut a sandbag or remove a spare arm first.")
  expect tab.count(css(".piece")) == 47 and card(tab) == "Sandbag of 4"
}

test "Halve is beside Cut, and a sandbag's buttons all fit its card, on a phone too" {
  tab = open_castle()
  tab.resize(each(320, 360, 1280), 700)
  wait(100ms)
  height = tab.bounding_box(css("#card")).height
  choose(tab, "Sandbag of 6")
  (box, cut) = (tab.bounding_box(css("#card")), tab.bounding_box("Cut"))
  expect box.height <= height and not tab.overflows_horizontally(css("html"))
  expect tab.bounding_box("Halve").y == cut.y
  for label in ["Swap with", "Cut", "Halve"] {
    button = tab.bounding_box(label)
    expect box.x < button.x and button.x + button.width < box.x + box.width
    expect not tab.overflows_horizontally(label)
  }
}

test "sums that take two lines fit the card, with a touch screen or without" {
  tab = open_for(each(Pointer.all))
  tab.resize(270, 700)
  wait(100ms)
  expect tab.bounding_box(css("#card .hint")).height > 30.0
  (box, last) = (tab.bounding_box(css("#card")), tab.bounding_box("Swap with"))
  expect last.y + last.height + 12.0 <= box.y + box.height
}

fn sandbag_hint(tab: BrowserTab) -> Text {
  tab.click("Sandbag")
  hint = tab.texts(css(".where"))[0]
  tab.press("escape")
  hint
}

test "Arm 1 doesn't look chosen until it is" {
  tab = open_castle()
  expect chosen_rows(tab).is_empty() and card(tab) == "At the top: Arm 1"
  expect tab.texts(summary) == ["Carries 24 + 37 = 61 stone, and is level."]
  expect sandbag_hint(tab) == "It will hang: under the keep"
  choose(tab, "Arm 1")
  expect chosen_rows(tab) == ["Arm 1 carries 61"] and card(tab) == "Arm 1"
  expect sandbag_hint(tab) == "It will hang: arm 1, left end"
}

test "however the choice is lost, nothing looks chosen, and the card has the top piece" {
  set_time_limit(120s)
  tab = open_castle()
  top = each("Arm 1", "Keep")
  if top == "Keep" { put_the_keep_on_top(tab) }
  for way in ["sky", "Cut", "Undo", "Redo", "reload", "other tab"] {
    choose(tab, if way == "Cut" { "Sandbag of 3" } else { top })
    expect chosen_rows(tab).size == 1 and chosen_rows(tab)[0].starts_with(card(tab))
    expect tab.attribute(css(".piece.chosen"), "data-name") == card(tab)
    match way {
      "sky" => {
        tab.point_at(picture, -200.0, -100.0)
        tab.pointer_down()
        tab.pointer_up()
      }
      "reload" => tab.reload()
      "other tab" => open_castle().click("Balance")
      else => tab.click(way)
    }

    expect chosen_rows(tab).is_empty() and tab.count(css(".piece.chosen")) == 0
    expect card(tab) == "At the top: {top}"
    expect tab.is_visible(if top == "Keep" { "Puff" } else { css(".sums b") })
  }
}

fn put_the_keep_on_top(tab: BrowserTab) {
  hang(tab, "Keep", "Under the balloon")
  hang(tab, "Arm 2", "Under the keep")
}

test "an arm with both ends bare is level, and Remove leaves its hook bare" {
  tab = open_castle()
  halve(tab, "Sandbag of 4")
  tab.click("Cut")
  choose(tab, "Arm 7")
  tab.press("down")
  for button in ["Cut", "Balance"] { tab.click(button) }
  expect gauges(tab) == ["57 stone", "1,300 m"] and headline(tab) == "Floating level."
  choose(tab, "Arm 7")
  expect tab.texts(summary) == ["Carries 0 + 0 = 0 stone, and is level."]
  tab.click("Remove")
  choose(tab, "Chapel")
  expect tab.count(css(".piece")) == 18 and tab.texts(summary) == ["Weighs 5 stone."]
}
