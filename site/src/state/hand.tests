import test_tabs { BrowserTab, css, wait }
import ../helpers {
  add_sandbag, card, chandelier_loads, choose, gauges, hang, headline, loads, number_on, numbers,
  open_castle, open_with_reduced_motion, picture, piece, position,
}

with test_tabs

// Picks up a piece and carries it to a point, without letting go.
fn carry_to(tab: BrowserTab, name: Str, to: (F64, F64)) {
  (x, y) = position(tab, name)
  tab.point_at(picture, x, y + 14.0)
  tab.pointer_down()
  tab.point_at(picture, to.0, to.1)
}

fn hook_of(tab: BrowserTab, name: Str) -> (F64, F64) {
  string = numbers(tab, "[data-name='{name}'] .string.core", "d")
  (string[0], string[1])
}

fn under_the_keep(tab: BrowserTab) -> (F64, F64) {
  (x, y) = position(tab, "Keep")
  (x, y + 150.0)
}

test "a whole branch follows the pointer, and hangs from the hook where it's let go" {
  tab = open_castle()
  to = under_the_keep(tab)
  carry_to(tab, "Arm 3", to)
  wait(500ms)
  expect position(tab, "Arm 3").0.is_near(to.0, 2.0) and position(tab, "Turret").1 > to.1
  expect tab.texts(css("#status")) == ["Under the keep. Let go to hang it here."]
  tab.pointer_up()
  expect loads(tab) == ["61", "53", "30", "16", "23"]
}

test "a sandbag that's dragged isn't cut, and shares a hook that's in use" {
  tab = open_castle()
  carry_to(tab, "Sandbag of 3", hook_of(tab, "Sandbag of 4"))
  expect tab.is_visible("Let go, and it shares a new arm with Sandbag of 4.")
  tab.pointer_up()
  expect loads(tab) == ["61", "21", "16", "40", "14", "26", "7"]
}

test "the status allows for the arm that a move takes away" {
  set_time_limit(120s)
  tab = open_castle()
  outcomes = [
    ("Turret", "Arm 3, right end. This is where it was."),
    ("Great hall", "Arm 3, left end. Let go, and the two ends of its arm change places."),
    ("Arm 3", "Arm 2, right end. Let go, and it shares a new arm with Great hall."),
    ("Arm 2", "Arm 1, left end. Let go, and it shares a new arm with Arm 2."),
  ]

  for (name, status) in outcomes {
    carry_to(tab, "Turret", hook_of(tab, name))
    expect tab.texts(css("#status")) == [status]
    tab.press("escape")
    tab.pointer_up()
    wait(1500ms)
  }
}

test "an arm that goes is no longer chosen, though a new one comes, and any other arm still is" {
  (chosen, heading) = each(("Arm 3", "At the top: Arm 1"), ("Arm 5", "Arm 4"))
  tab = open_castle()
  choose(tab, chosen)
  carry_to(tab, "Turret", hook_of(tab, "Sandbag of 4"))
  tab.pointer_up()
  expect loads(tab) == ["61", "20", "41", "14", "27", "8"] and card(tab) == heading
}

test "a branch that's let go on a piece swaps with it, as the picture and the status said" {
  tab = open_castle()
  choose(tab, "Arm 3")
  (x, y) = under_the_keep(tab)
  carry_to(tab, "Arm 3", (x, y))
  expect tab.count(css(".hook.target")) == 1 and tab.count(css(".swap")) == 0
  tab.point_at(picture, x, y - 70.0)
  expect tab.count(css(".hook.target")) == 0 and tab.attribute(css(".swap"), "data-on") == "Keep"
  expect tab.texts(css("#status")) == ["Swap with Keep. Let go, and the two exchange hooks."]
  tab.pointer_up()
  expect loads(tab) == ["61", "18", "43", "20", "16", "23"] and headline(tab) == "4 arms tilt."
  expect card(tab) == "Arm 5" and tab.count(css(".swap")) == 0
  tab.click("Undo")
  expect loads(tab) == chandelier_loads and tab.is_disabled("Undo")
}

test "a piece above the one in hand isn't offered, and Escape calls off a swap" {
  tab = open_castle()
  carry_to(tab, "Turret", position(tab, "Arm 2"))
  expect tab.count(css(".swap")) == 0
  (x, y) = position(tab, "Arm 4")
  tab.point_at(picture, x, y)
  expect headline(tab) == "Swap with Arm 4."
  tab.press("escape")
  tab.pointer_up()
  expect loads(tab) == chandelier_loads and tab.is_disabled("Undo")
}

test "a branch's own hooks aren't offered to it" {
  tab = open_castle()
  carry_to(tab, "Arm 1", under_the_keep(tab))
  expect tab.count(css(".hook")) == 1 and headline(tab) == "Carry it to a ring."
  tab.pointer_up()
  expect loads(tab) == chandelier_loads and tab.count(css(".hook")) == 0
}

test "Escape puts a branch back" {
  tab = open_castle()
  carry_to(tab, "Sandbag of 3", under_the_keep(tab))
  tab.press("escape")
  tab.pointer_up()
  expect loads(tab) == chandelier_loads and headline(tab) == "Floating level."
}

test "a second finger neither cuts a sandbag nor drops what the first is carrying" {
  tab = open_castle()
  (first, second, to) =
    (position(tab, "Sandbag of 3"), position(tab, "Sandbag of 4"), under_the_keep(tab))
  tab.finger_down(picture, first.0, first.1 + 20.0)
  tab.finger_move(picture, to.0, to.1)
  tab.finger_down(picture, second.0, second.1 + 20.0, finger: 2)
  tab.finger_up(finger: 2)
  expect loads(tab) == chandelier_loads
  tab.finger_up()
  expect loads(tab) == ["61", "21", "16", "40", "17", "23"]
}

test "a touch that's interrupted moves nothing, and the next one is heard" {
  tab = open_castle()
  (from, to) = (position(tab, "Sandbag of 3"), under_the_keep(tab))
  tab.finger_down(picture, from.0, from.1 + 20.0)
  tab.finger_move(picture, to.0, to.1)
  expect headline(tab) == "Under the keep."
  tab.cancel_touch()
  expect loads(tab) == chandelier_loads and headline(tab) == "Floating level."
  tab.tap(piece("Sandbag of 4"))
  expect loads(tab)[0] == "57"
}

test "an Undo that takes away the piece in hand ends the drag" {
  tab = open_castle()
  add_sandbag(tab, 9)
  wait(1500ms)
  carry_to(tab, "Sandbag of 9", hook_of(tab, "Sandbag of 4"))
  expect headline(tab) == "Under the chapel."
  tab.press("ctrl+z")
  expect tab.count(css(".hook")) == 0
  tab.pointer_up()
  expect loads(tab) == chandelier_loads and tab.count(css(".toast")) == 0
}

test "a branch that's carried to its own arm's hook leaves that arm chosen, and nothing to undo" {
  set_time_limit(120s)
  tab = open_castle()
  hang(tab, "Turret", "Under the observatory")
  moved: List<Text> = ["61", "24", "7", "37", "14", "23"]
  expect loads(tab) == moved
  choose(tab, "Arm 3")
  wait(4s)
  carry_to(tab, "Turret", hook_of(tab, "Arm 3"))
  expect tab.texts(css("#status")) == ["Under the observatory. This is where it was."]
  tab.pointer_up()
  expect loads(tab) == moved and card(tab) == "Arm 3"
  tab.click("Undo")
  expect loads(tab) == chandelier_loads and tab.is_disabled("Undo")
}

// Presses a sandbag's number, and lets go this many pixels to the right.
fn slip_on(tab: BrowserTab, name: Str, pixels: F64) {
  (x, y) = number_on(tab, name)
  tab.point_at(css("html"), x, y)
  tab.pointer_down()
  tab.point_at(css("html"), x + pixels, y)
  tab.pointer_up()
}

test "a click that slips by 5 px cuts a sandbag, but one of 10 px or a right click doesn't" {
  tab = open_with_reduced_motion()
  tab.right_click(piece("Sandbag of 3"))
  expect gauges(tab)[0] == "61 stone" and card(tab) == "At the top: Arm 1"
  slip_on(tab, "Sandbag of 3", 10.0)
  expect gauges(tab)[0] == "61 stone" and tab.is_disabled("Undo")
  slip_on(tab, "Sandbag of 6", 5.0)
  expect gauges(tab) == ["55 stone", "1,500 m"]
}
